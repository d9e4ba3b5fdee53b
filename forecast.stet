// Guesses the order of a withdrawal, and says how much a wrong guess may cost.
//
// At each step, the withdrawal has to know which water is fed, which means that it still has a
// route to an inlet. supply.stet works that out, and is proved right whatever the guess is. But
// it's only quick if it knows roughly when each space will be dry. So `withdraw`, in emptying.stet,
// goes like this:
//
// 1. `rehearse` makes a cheap guess, by letting stranded water empty too. That may free a pocket
//    which really stays sealed, and get the order wrong from there on, but it's usually near
//    enough.
// 2. The withdrawal runs with that guess. The supply adds up its effort, and if that goes over the
//    `budget`, the attempt is given up.
// 3. Then `foresee` finds the real order. It asks clusters.stet which water is fed, since that
//    needs no guess. The clusters are kept in the trees of forest.stet.
// 4. The withdrawal runs again with that order, and with no budget.
//
// The clusters could answer for the withdrawal itself, but they're several times slower than a
// supply with a good guess, and their answers are only tested. Here a mistake can only cost time.

import ./clusters { Clusters }
import ./network { Links, Network }
import ./retreat as retreats { Retreat }
import ./timeline { end_of_time }
import ./trapping { Fate }

// Effort is counted in looks, where one is the time that it takes to look at one exit of a space.
// Cutting a space off and growing it again takes about this many, besides those at its own exits.
const space_effort = 60

// The looks that the budget allows for each passage. On a square lattice, that many take about as
// long as `foresee` does. Random lattices need 10 to 70 looks for each passage.
const patience = 256

// The effort of cutting off a space that has this many exits, and of growing it again.
internal fn regrowth_effort(exit_count: Size) -> Int { space_effort + exit_count }

// The most effort that a rehearsal's order may cost before it's given up.
internal fn budget(network: Network) -> Int {
  proved require network.is_valid()

  patience * network.passages.size
}

// When each space would be dry, if water could empty even without a route to an inlet. `start` has
// the fates at the end of the filling.
internal fn rehearse(network: Network, links: Links, start: [Fate]) -> List<Int> {
  proved require retreats.can_start(network, links, start)
  claim result.size == start.size

  dry_times(network, links, start, none)
}

// When each space will really be dry. This takes several times as long as a rehearsal.
internal fn foresee(network: Network, links: Links, start: [Fate]) -> List<Int> {
  proved require retreats.can_start(network, links, start)
  claim result.size == start.size

  dry_times(network, links, start, Clusters.new(network, start))
}

// Empties each candidate in its turn, except those that `water`, if it's given, says aren't fed.
fn dry_times(network: Network, links: Links, start: [Fate], take water: Clusters?) -> List<Int> {
  proved require retreats.can_start(network, links, start)
  proved require if water is some(clusters) { clusters.suits(network) }
  claim result.size == start.size

  var retreat = Retreat.new(network, links, start), time: Size = 0
  loop {
    decreases (start.size - time, retreat.candidates.size)

    // The retreat's rules hold whichever candidates empty, and each step dries one more space.
    invariant retreat.is_sound(network, start, time)
    invariant time + retreat.dry_from.count(since => since == end_of_time) <= start.size
    invariant if water is some(clusters) { clusters.suits(network) }

    candidate = retreat.next_candidate(proof_only(network), proof_only(start), time) else break
    if edit water is some(clusters) and not clusters.is_fed(candidate.space) { continue }
    time += 1
    retreat.empty(network, links, start, candidate.space, time)
    if edit water is some(clusters) {
      clusters.empty(proof_only(network), links, retreat.dry_from, candidate.space)
    }
  }

  retreat.dry_from
}
