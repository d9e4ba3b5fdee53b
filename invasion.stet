// Grows fingers of fluid through any network by invasion percolation.

pub module

import ./network

pub type Space = network.Space
pub type Passage = network.Passage
pub type Network = network.Network
pub type InvalidNetwork = network.InvalidNetwork
