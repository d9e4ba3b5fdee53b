// Grows fingers of fluid through any network by invasion percolation.
//
// Water starts in the inlets, and each step fills one more space through the easiest passage, as
// long as that space's air can still reach an outlet. A time is the number of steps that have been
// taken, so time 0 is the start, and `steps[..time]` are the steps so far.

pub module

import ./front
import ./network as networks
import ./trapping

pub type Space = networks.Space
pub type Passage = networks.Passage
pub type Network = networks.Network
pub type InvalidNetwork = networks.InvalidNetwork
pub type Step = front.Step
pub type State = trapping.State
pub type Fate = trapping.Fate

pub data Invasion {
  // The filling order. The inlets are full from the start, so they aren't in it.
  steps: List<Step>,
  // What becomes of each space.
  fates: List<Fate>,
}

// Lets the water in, and follows it until no passage is eligible.
pub fn invade(network: Network) -> Invasion fails InvalidNetwork {
  network.check()
  links = network.links()
  history = trapping.trap_air(network, links, front.sweep(network, links))
  Invasion { steps: history.steps, fates: history.fates }
}
