// Grows fingers of fluid through any network by invasion percolation.
//
// Water starts in the inlets, and each step fills one more space through the easiest passage, as
// long as that space's air can still reach an outlet. A time is the number of steps that have been
// taken, so time 0 is the start, and `steps[..time]` are the steps so far.

pub module

must not panic

import ./emptying
import ./front
import ./limit { stop_at }
import ./network as networks
import ./pockets { find_pockets }
import ./pressure { falling_bursts, falling_curve, find_bursts, pressure_curve }
import ./rules
import ./shares { shares_of, withdrawal_shares_of }
import ./tally
import ./trapping
import ./volumes as accounts { volumes_over_time }
import ./withdrawal_rules

pub type Space = networks.Space
pub type Passage = networks.Passage
pub type Network = networks.Network
pub type InvalidNetwork = networks.InvalidNetwork
pub type Step = front.Step
pub type State = trapping.State
pub type Fate = trapping.Fate
pub type Volumes = accounts.Volumes
pub type Shares = shares.Shares
pub type Pocket = pockets.Pocket
pub type CurvePoint = pressure.CurvePoint
pub type Burst = pressure.Burst
pub type WithdrawalStep = emptying.WithdrawalStep
pub type WithdrawalFate = emptying.WithdrawalFate
pub type WithdrawalVolumes = tally.WithdrawalVolumes
pub type WithdrawalShares = shares.WithdrawalShares
pub type WithdrawalPoint = pressure.WithdrawalPoint

// The water first reaches an outlet at `time`. If several outlets are also inlets, `outlet` is the
// first of them in the network's `outlets`.
pub data Breakthrough { time: Size, outlet: Size }

pub data Invasion {
  // The filling order. The inlets are full from the start, so they aren't in it.
  steps: List<Step>,
  // What becomes of each space.
  fates: List<Fate>,
  // In the order that they were sealed, and then by their lowest spaces.
  pockets: List<Pocket>,
  // The volumes at each time, so there's one more of these than there are steps.
  volumes: List<Volumes>,
  // A point for each step.
  curve: List<CurvePoint>,
  // Every step is in exactly one of these.
  bursts: List<Burst>,
  // This is none if the water never reaches an outlet.
  breakthrough: Breakthrough?,
}

// The second half of a pressure test. It has its own time, which starts again from 0.
pub data Withdrawal {
  // The emptying order.
  steps: List<WithdrawalStep>,
  // What becomes of each space.
  fates: List<WithdrawalFate>,
  // The bodies of stranded water, in the order that they were cut off, and then by their lowest
  // spaces.
  stranded: List<Pocket>,
  // For each of the filling's pockets, the time that it's freed, or none if it never is.
  freed_at: List<Size?>,
  // The volumes at each time, so there's one more of these than there are steps.
  volumes: List<WithdrawalVolumes>,
  // A point for each step.
  curve: List<WithdrawalPoint>,
  // Every step is in exactly one of these.
  bursts: List<Burst>,
}

// The pressure is raised to a limit, and lowered again.
pub type PressureTest { pub readonly filling: Invasion, pub readonly withdrawal: Withdrawal }
  // The readings search the curves.
  claim @filling.volumes.size == @filling.steps.size + 1
    and pressure.is_curve_of(@filling.steps, @filling.volumes, @filling.curve)
  claim @withdrawal.volumes.size == @withdrawal.steps.size + 1
    and pressure.is_falling_curve_of(@withdrawal.steps, @withdrawal.volumes, @withdrawal.curve)

// Lets the water in, and follows it until no passage is eligible.
pub fn invade(network: Network) -> Invasion fails InvalidNetwork {
  claim never panics
  claim terminates
  claim succeeds == network.is_valid()
  claim if fails reason {
    network.has_flaw(reason) and reason is not :withdrawal_overflow(_)
  }

  claim if network.has_flaw(:too_large) { fails :too_large }
  claim if succeeds {
    result.is_filling_of(network)
      and rules.has_nothing_eligible(network, result.fates, result.steps.size)
  }

  network.check()
  links = network.links()
  report(network, links, trapping.trap_air(network, links, front.sweep(network, links)))
}

// Lets the water in as `invade` does, but stops before the first step that needs more than `limit`.
// Then withdraws it until no space can empty.
pub fn pressure_test(network: Network, limit: Int? = none) -> PressureTest fails InvalidNetwork {
  claim never panics
  claim terminates
  claim succeeds == (network.is_valid() and network.can_withdraw(network.spaces.size))
  claim if fails reason {
    network.has_flaw(reason) and (reason is :withdrawal_overflow(_)) == network.is_valid()
  }

  claim if network.has_flaw(:too_large) { fails :too_large }
  claim if succeeds {
    result.filling.is_filling_of(network)
      and rules.stops_at_limit(network, result.filling.steps, result.filling.fates, limit)
      and result.withdrawal.follows(network, result.filling)
  }

  network.check()
  network.check_withdrawal()
  links = network.links()
  history = trapping.trap_air(network, links, front.sweep(network, links))
  filling = report(network, links, stop_at(proof_only(network), history, limit))
  proof rules.filling_settles(network, filling.steps, filling.fates)
  emptying.Emptying { steps, fates } = emptying.withdraw(network, links, filling.fates)
  volumes = tally.withdrawal_volumes(network, fates, steps.size)
  withdrawal = Withdrawal {
    stranded: tally.find_stranded(network, links, fates),
    freed_at: tally.freeing_times(proof_only(network), filling.fates, filling.pockets, fates),
    curve: falling_curve(steps, volumes),
    bursts: falling_bursts(steps, volumes),
    steps,
    fates,
    volumes,
  }

  PressureTest { filling, withdrawal }
}

// The volumes at `time`, on a scale where the total volume is `scale` parts. This is none if the
// scale is less than 1, the total volume is 0 or there's no such time.
pub fn Invasion.shares_at(self, time: Int, scale: Int) -> Shares? {
  claim never panics
  claim terminates
  claim if @volumes.get(time) is some(now) {
    shares.are_shares_of(now, scale, result)
  } else {
    result is none
  }

  shares_of(try @volumes.get(time), scale)
}

// The same at a time of the withdrawal, along with the stranded share.
pub fn Withdrawal.shares_at(self, time: Int, scale: Int) -> WithdrawalShares? {
  claim never panics
  claim terminates
  claim if @volumes.get(time) is some(now) {
    shares.are_withdrawal_shares_of(now, scale, result)
  } else {
    result is none
  }

  withdrawal_shares_of(try @volumes.get(time), scale)
}

// The filled volume before the first filling step that needs more than `pressure`, or else at the
// end of the filling.
pub fn PressureTest.filled_going_up(self, pressure: Int) -> Int {
  claim never panics
  claim terminates
  claim result
    == @filling.volumes[
      @filling.steps.find_where(step => step.pressure > pressure) else @filling.steps.size
    ].filled

  @filling.volumes[@time_going_up(pressure)].filled
}

// The filled volume before the first withdrawal step whose pressure is less than `pressure`, or
// else at the end of the withdrawal.
pub fn PressureTest.filled_going_down(self, pressure: Int) -> Int {
  claim never panics
  claim terminates
  claim result
    == @withdrawal.volumes[
      @withdrawal.steps.find_where(step => step.pressure < pressure) else @withdrawal.steps.size
    ].filled

  @withdrawal.volumes[@time_going_down(pressure)].filled
}

// `filled_going_up` on a scale. This is none if the scale is less than 1 or the total volume is 0.
pub fn PressureTest.share_going_up(self, pressure: Int, scale: Int) -> Int? {
  claim never panics
  claim terminates
  spec time = @filling.steps.find_where(step => step.pressure > pressure) else @filling.steps.size
  claim result == @filling.shares_at(time, scale)?.filled

  @filling.shares_at(@time_going_up(pressure), scale)?.filled
}

// The same for `filled_going_down`.
pub fn PressureTest.share_going_down(self, pressure: Int, scale: Int) -> Int? {
  claim never panics
  claim terminates
  spec time =
    @withdrawal.steps.find_where(step => step.pressure < pressure) else @withdrawal.steps.size
  claim result == @withdrawal.shares_at(time, scale)?.filled

  @withdrawal.shares_at(@time_going_down(pressure), scale)?.filled
}

fn PressureTest.time_going_up(self, pressure: Int) -> Int {
  @filling.curve.partition_point(point => point.peak <= pressure)
}

fn PressureTest.time_going_down(self, pressure: Int) -> Int {
  @withdrawal.curve.partition_point(point => point.lowest >= pressure)
}

fn report(network: Network, links: networks.Links, take history: trapping.History) -> Invasion {
  proved require network.is_valid() and network.has_links(links) and history.follows_rules(network)
  claim result.steps == (old history).steps and result.fates == (old history).fates
  claim result.is_filling_of(network)

  trapping.History { steps, fates } = take history
  proof rules.neighbors_are_sealed_together(network, steps, fates)
  volumes = volumes_over_time(network, fates, steps.size)
  Invasion {
    pockets: find_pockets(network, links, fates),
    curve: pressure_curve(steps, volumes),
    bursts: find_bursts(steps, volumes),
    breakthrough: first_breakthrough(network.outlets, fates),
    steps,
    fates,
    volumes,
  }
}

fn first_breakthrough(outlets: [Int], fates: [Fate]) -> Breakthrough? {
  claim is_first_breakthrough(outlets, fates, result)

  var first: Breakthrough? = none
  for index, outlet in outlets {
    // `first` is the answer for the outlets so far.
    invariant is_first_breakthrough(outlets[..index], fates, first)

    :filled(time) = fates[outlet] else continue
    if first is some(earlier) and earlier.time <= time { continue }
    first = Breakthrough { time, outlet }
  }

  first
}

// All that's true of a filling, wherever it stops.
spec fn Invasion.is_filling_of(self, network: Network) -> Bool {
  rules.fills_by_steps(network, @steps, @fates)
    and rules.always_takes_easiest(network, @steps, @fates)
    and rules.traps_just_cut_off_air(network, @steps, @fates)
    and rules.spares_cut_off_air(network, @steps, @fates)
    and rules.seals_neighbors_together(network, @fates)
    and rules.fills_no_space_twice(network, @steps)
    and @volumes.size == @steps.size + 1
    and rules.accounts_for_volume(network, @fates, @volumes)
    and (every now in @volumes { now.are_possible() })
    and pockets.hold_the_trapped_air(network.spaces, @fates, @pockets)
    and pockets.are_whole(network, @fates, @pockets)
    and pockets.are_connected(network, @fates, @pockets)
    and pockets.are_in_order(@pockets)
    and is_first_breakthrough(network.outlets, @fates, @breakthrough)
    and pressure.is_curve_of(@steps, @volumes, @curve)
    and pressure.are_bursts_of(@steps, @volumes, @bursts)
}

// All that's true of the withdrawal after a filling.
spec fn Withdrawal.follows(self, network: Network, filling: Invasion) -> Bool {
  withdrawal_rules.starts_from(filling.fates, @fates)
    and withdrawal_rules.empties_by_steps(network, @steps, @fates)
    and withdrawal_rules.always_takes_highest(network, filling.fates, @steps, @fates)
    and withdrawal_rules.has_nothing_to_empty(network, @fates, @steps.size)
    and withdrawal_rules.strands_just_cut_off_water(network, @steps, @fates)
    and withdrawal_rules.spares_cut_off_water(network, @steps, @fates)
    and withdrawal_rules.opens_just_vented_air(network, @steps, @fates)
    and @volumes.size == @steps.size + 1
    and withdrawal_rules.accounts_for_volume(network, @fates, @volumes)
    and (every now in @volumes { now.are_possible() })
    and withdrawal_rules.are_stranded_bodies(network, @fates, @stranded)
    and withdrawal_rules.are_freeing_times(filling.pockets, @fates, @freed_at)
    and pressure.is_falling_curve_of(@steps, @volumes, @curve)
    and pressure.are_falling_bursts_of(@steps, @volumes, @bursts)
}

// The outlet is the first in the list that's filled at that time, and no outlet is filled sooner.
// With none, no outlet ever is.
spec fn is_first_breakthrough(outlets: [Int], fates: [Fate], first: Breakthrough?) -> Bool {
  (if first is some(found) {
    any index, outlet in outlets {
      outlet == found.outlet
        and fates.get(outlet) == Fate.filled(found.time)
        and every earlier in 0..index { fates.get(outlets[earlier]) != Fate.filled(found.time) }
    }
  })
    and every outlet in outlets {
      if fates.get(outlet) is some(:filled(time)) { first is some(found) and found.time <= time }
    }
}
