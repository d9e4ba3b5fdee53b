// Why adding up each time's gains gives the volume in each state.

part of volumes

// `volume_in`, for just the first `count` spaces.
spec fn volume_of_first(
  count: Int,
  state: State,
  spaces: [Space],
  fates: [Fate],
  time: Int,
) -> Int {
  claim if count <= spaces.size and time < 0 and state != :open { result == 0 }
  claim if every space in spaces { space.volume >= 0 } { result >= 0 }

  last = spaces.get(count - 1) else return 0
  volume_of_first(count - 1, state, spaces, fates, time)
    + if rules.is_in(state, fates, count - 1, time) { last.volume } else { 0 }
}

// `gains` has the volume that enters `state` at each time, among the first `count` spaces.
spec fn are_gains(gains: [Int], state: State, spaces: [Space], fates: [Fate], count: Int) -> Bool {
  every time, gain in gains {
    gain
      == volume_of_first(count, state, spaces, fates, time)
        - volume_of_first(count, state, spaces, fates, time - 1)
  }
}

proof fn states_share_the_total(count: Int, spaces: [Space], fates: [Fate], time: Int) {
  require 0 <= count <= spaces.size, fates.size == spaces.size

  spec filled = volume_of_first(count, :filled, spaces, fates, time)
  spec trapped = volume_of_first(count, :trapped, spaces, fates, time)
  spec open = volume_of_first(count, :open, spaces, fates, time)
  claim filled + trapped + open == spaces[..count].sum(space => space.volume)
  claim filled == volume_in(:filled, spaces[..count], fates, time)
  claim trapped == volume_in(:trapped, spaces[..count], fates, time)
  claim open == volume_in(:open, spaces[..count], fates, time)

  if count > 0 { states_share_the_total(count - 1, spaces, fates, time) }
}
