// Withdraws the water, one space at a time.

part proofs/emptying

import ./forecast { budget, foresee, rehearse }
import ./network { Links, Network }
import ./retreat as retreats { Candidate, Retreat }
import ./rules
import ./supply as supplies { Supply }
import ./timeline { end_of_time }
import ./trapping { Fate, State }
import ./withdrawal_rules

// `space` empties at `pressure`, which is its release pressure plus gravity times its height.
pub data WithdrawalStep { space: Size, pressure: Int }

// What the withdrawal does to a space. A time is the number of its steps that have been taken.
pub type WithdrawalFate =
  | stays_filled
  | emptied(time: Size)
  | stranded(time: Size)
  | stays_trapped
  | freed(time: Size)
  | stays_open

// Stranded water counts as filled, as it does in the volumes.
pub fn WithdrawalFate.state_at(self, time: Int) -> State {
  // The rules are all written in terms of `is_in`, so this makes them true of what a caller reads.
  claim withdrawal_rules.is_in(result, [self], 0, time)

  match self {
    :stays_filled | :stranded(_) => :filled
    :emptied(since) => if since <= time { :open } else { :filled }
    :stays_trapped => :trapped
    :freed(since) => if since <= time { :open } else { :trapped }
    :stays_open => :open
  }
}

// Whether the space holds water that has no route to an inlet.
pub fn WithdrawalFate.is_stranded_at(self, time: Int) -> Bool {
  claim result == withdrawal_rules.is_stranded([self], 0, time)

  self is :stranded(since) and since <= time
}

internal data Emptying { steps: List<WithdrawalStep>, fates: List<WithdrawalFate> }

// `start` has the fates at the end of the filling. forecast.stet explains the two tries.
internal fn withdraw(network: Network, links: Links, start: [Fate]) -> Emptying {
  proved require retreats.can_start(network, links, start)
  claim result.follows_rules(network, start)

  rehearsed = rehearse(network, links, start)
  if try_to_withdraw(network, links, start, rehearsed, budget(network)) is some(emptying) {
    return emptying
  }

  // With no budget, a try is never given up.
  try_to_withdraw(network, links, start, foresee(network, links, start), none) else never
}

// `expected` is a guess at when each space will be dry, and only affects the effort. This gives
// none if that goes over `max_effort`.
fn try_to_withdraw(
  network: Network,
  links: Links,
  start: [Fate],
  take expected: List<Int>,
  max_effort: Int?,
) -> Emptying? {
  proved require retreats.can_start(network, links, start) and expected.size == start.size
  claim if result is some(emptying) {
    emptying.follows_rules(network, start)
  } else {
    max_effort is not none
  }

  var retreat = Retreat.new(network, links, start)
  var supply = Supply.new(network, links, retreat.dry_from, expected)
  var steps = List<WithdrawalStep>()
  loop {
    decreases (retreat.dry_from.count(time => time == end_of_time), retreat.candidates.size)
    invariant retreat.is_sound(network, start, steps.size)
    invariant supply.is_sound(network, retreat.dry_from, steps.size)
    invariant is_record(network, steps, retreat.dry_from, retreat.offered_at)
    invariant takes_first(network, start, steps, retreat.offered_at, supply.fed_until)
    invariant every space, time in retreat.offered_at {
      time == end_of_time or supply.fed_until[space] != end_of_time or retreat.is_waiting(space)
    }

    Candidate { pressure, space, .. } =
      retreat.next_candidate(proof_only(network), proof_only(start), steps.size) else break

    // The water may have been stranded before its turn came.
    if supply.fed_until[space] != end_of_time { continue }
    steps.push(WithdrawalStep { space, pressure })
    spec dry_before = retreat.dry_from
    retreat.empty(network, links, start, space, steps.size)
    prove retreat.dry_from.with_item_at(space, end_of_time) == dry_before
    supply.cut(proof_only(network), links, retreat.dry_from, space, steps.size)
    if max_effort is some(most) and supply.effort > most { return none }
  }

  fates = List.filled_by(start.size, space => {
    fate_of(start[space], retreat.open_from[space], supply.fed_until[space])
  })

  prove every time in 0..=steps.size { are_fates_of(retreat, supply, fates, time) }
  proof times_keep_rules(network, start, retreat, supply, steps, fates)
  Emptying { steps, fates }
}

fn fate_of(start: Fate, open_from: Int, fed_until: Int) -> WithdrawalFate {
  proved require open_from == end_of_time or 0 <= open_from <= 1 << 56
  proved require fed_until == end_of_time or 0 <= fed_until <= 1 << 56

  match start {
    :filled(_) if open_from != end_of_time => :emptied(open_from)
    :filled(_) if fed_until != end_of_time => :stranded(fed_until)
    :filled(_) => :stays_filled
    :trapped(_) if open_from != end_of_time => :freed(open_from)
    :trapped(_) => :stays_trapped
    :open => :stays_open
  }
}

// The last two aren't rules that `pressure_test` claims. They're steps toward those for the bodies
// of water and the freeing times, which tally.stet proves.
internal spec fn Emptying.follows_rules(self, network: Network, start: [Fate]) -> Bool {
  withdrawal_rules.starts_from(start, @fates)
    and withdrawal_rules.empties_by_steps(network, @steps, @fates)
    and withdrawal_rules.always_takes_highest(network, start, @steps, @fates)
    and withdrawal_rules.has_nothing_to_empty(network, @fates, @steps.size)
    and withdrawal_rules.strands_just_cut_off_water(network, @steps, @fates)
    and withdrawal_rules.spares_cut_off_water(network, @steps, @fates)
    and withdrawal_rules.opens_just_vented_air(network, @steps, @fates)
    and strands_neighbors_together(network, @fates)
    and frees_neighbors_together(network, start, @fates)
}

// When a space is stranded, each of its neighbors is stranded along with it, or else holds no
// water.
internal spec fn strands_neighbors_together(network: Network, fates: [WithdrawalFate]) -> Bool {
  every passage: Int, from: Int, to: Int {
    if network.joins(passage, from, to) and fates.get(from) is some(:stranded(time)) {
      fates.get(to) == fates.get(from) or not withdrawal_rules.is_in(:filled, fates, to, time)
    }
  }
}

// Two neighbors that start out trapped are freed by the same step, or else neither ever is.
internal spec fn frees_neighbors_together(
  network: Network,
  start: [Fate],
  fates: [WithdrawalFate],
) -> Bool {
  every passage: Int, from: Int, to: Int {
    if network.joins(passage, from, to)
        and start.get(from) is some(:trapped(_))
        and start.get(to) is some(:trapped(_)) {
      fates.get(to) == fates.get(from)
    }
  }
}
