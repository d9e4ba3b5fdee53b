// Measures a withdrawal, by recasting its fates for the code that measures a filling.

import ./emptying { WithdrawalFate }
import ./network { Links, Network }
import ./pockets { Pocket, find_pockets }
import ./trapping { Fate }
import ./volumes { Volumes, volumes_over_time }

// The volume of all the spaces that are in each state. `stranded` is a part of `filled`.
pub data WithdrawalVolumes { filled: Int, trapped: Int, open: Int, stranded: Int }

// The volumes at each time from 0 to `last_time`.
internal fn withdrawal_volumes(
  network: Network,
  fates: [WithdrawalFate],
  last_time: Size,
) -> List<WithdrawalVolumes> {
  backward =
    volumes_over_time(network, fates.map(fate => played_backward(fate, last_time)), last_time)
  cut_off = volumes_over_time(network, fates.map(fate => as_pocket(fate)), last_time)
  List.filled_by(backward.size, time => {
    Volumes { filled, trapped, open } = backward[last_time - time]
    WithdrawalVolumes { filled, trapped, open, stranded: cut_off[time].trapped }
  })
}

// The bodies of stranded water, in the order that they were cut off, and then by their lowest
// spaces.
internal fn find_stranded(network: Network, links: Links, fates: [WithdrawalFate]) -> List<Pocket> {
  find_pockets(network, links, fates.map(fate => as_pocket(fate)))
}

// When each pocket is freed, if ever.
internal fn freeing_times(pockets: [Pocket], fates: [WithdrawalFate]) -> List<Size?> {
  pockets.map(pocket => if fates[pocket.spaces[0]] is :freed(time) { time } else { none })
}

// Played backward from `last_time`, a withdrawal only fills spaces and traps air.
fn played_backward(fate: WithdrawalFate, last_time: Size) -> Fate {
  match fate {
    :stays_filled | :stranded(_) => :filled(0)
    :emptied(time) => :filled(last_time - time + 1)
    :stays_trapped => :trapped(0)
    :freed(time) => :trapped(last_time - time + 1)
    :stays_open => :open
  }
}

// Stranded water stands in for trapped air, and everything else for the water that walls it in.
fn as_pocket(fate: WithdrawalFate) -> Fate {
  if fate is :stranded(time) { :trapped(time) } else { :filled(0) }
}
