// Why the times that the retreat and the supply keep make a withdrawal that follows the rules.

part of emptying

// The steps are the spaces that have dried, in order.
spec fn is_record(
  network: Network,
  steps: [WithdrawalStep],
  dry_from: [Int],
  offered_at: [Int],
) -> Bool {
  offered_at.size == dry_from.size
    and (every space, time in dry_from {
      time == 0
        or time == end_of_time
        or (1 <= time <= steps.size and steps[time - 1].space == space)
    })
    and every time, step in steps {
      dry_from.get(step.space) == time + 1
        and offered_at[step.space] <= time
        and step.pressure == network.exact_withdrawal_pressure(step.space)
    }
}

// Each step took the first of the spaces that had been offered and were still fed.
spec fn takes_first(
  network: Network,
  start: [Fate],
  steps: [WithdrawalStep],
  offered_at: [Int],
  fed_until: [Int],
) -> Bool {
  offered_at.size == fed_until.size and every time, step in steps {
    every other in 0..offered_at.size {
      if offered_at[other] <= time < fed_until[other] {
        withdrawal_rules.is_first_of_two(network, start, step.space, other)
      }
    }
  }
}

// The fates show what the times show, at any time that can come.
spec fn are_fates_of(retreat: Retreat, supply: Supply, fates: [WithdrawalFate], time: Int) -> Bool {
  retreat.dry_from.size == fates.size
    and retreat.open_from.size == fates.size
    and supply.fed_until.size == fates.size
    and every space in 0..fates.size {
      withdrawal_rules.is_in(:filled, fates, space, time) == (time < retreat.dry_from[space])
        and withdrawal_rules.is_in(:open, fates, space, time) == (retreat.open_from[space] <= time)
        and withdrawal_rules.is_stranded(fates, space, time)
          == (supply.fed_until[space] <= time < retreat.dry_from[space])
    }
}

// At one time, each of the rules' terms can be read from the times.
proof fn times_tell_the_rules(
  network: Network,
  start: [Fate],
  retreat: Retreat,
  supply: Supply,
  now: Int,
  fates: [WithdrawalFate],
  time: Int,
) {
  require network.is_valid(), rules.is_settled(network, start), 0 <= time <= now < end_of_time
  require retreat.is_sound(network, start, now), supply.is_sound(network, retreat.dry_from, now)
  require are_fates_of(retreat, supply, fates, time)
  claim every space in 0..fates.size {
    withdrawal_rules.has_way_back(network, fates, space, time) == (time < supply.fed_until[space])
  }

  claim every space in 0..fates.size {
    withdrawal_rules.has_way_out(network, fates, space, time) == (retreat.open_from[space] <= time)
  }

  claim every space in 0..fates.size {
    withdrawal_rules.can_empty(network, fates, space, time)
      == (retreat.offered_at[space] <= time < supply.fed_until[space])
  }

  supplies.fed_is_way_back(network, supply, retreat.dry_from, now, fates, time)
  retreats.open_from_is_way_out(network, start, retreat, now, fates, time)
}

proof fn times_keep_rules(
  network: Network,
  start: [Fate],
  retreat: Retreat,
  supply: Supply,
  steps: [WithdrawalStep],
  fates: [WithdrawalFate],
) {
  require network.is_valid(), rules.is_settled(network, start), steps.size < end_of_time
  require retreat.is_sound(network, start, steps.size),
    supply.is_sound(network, retreat.dry_from, steps.size)
  require is_record(network, steps, retreat.dry_from, retreat.offered_at)
  require takes_first(network, start, steps, retreat.offered_at, supply.fed_until)
  require every space, time in retreat.offered_at {
    time == end_of_time or supply.fed_until[space] != end_of_time
  }

  require every time in 0..=steps.size { are_fates_of(retreat, supply, fates, time) }
  claim every time, step in steps { withdrawal_rules.can_empty(network, fates, step.space, time) }
  claim withdrawal_rules.always_takes_highest(network, start, steps, fates)
  claim withdrawal_rules.has_nothing_to_empty(network, fates, steps.size)
  claim withdrawal_rules.strands_just_cut_off_water(network, steps, fates)
  claim withdrawal_rules.spares_cut_off_water(network, steps, fates)
  claim withdrawal_rules.opens_just_vented_air(network, steps, fates)

  prove every time in 0..=steps.size {
    are_fates_of(retreat, supply, fates, time) and every space in 0..fates.size {
      withdrawal_rules.has_way_back(network, fates, space, time) == (time < supply.fed_until[space])
        and withdrawal_rules.has_way_out(network, fates, space, time)
          == (retreat.open_from[space] <= time)
        and withdrawal_rules.can_empty(network, fates, space, time)
          == (retreat.offered_at[space] <= time < supply.fed_until[space])
    }
  } by {
    times_tell_the_rules(network, start, retreat, supply, steps.size, fates, time)
  }
}
