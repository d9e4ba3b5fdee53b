// Routes through a network, and the three ways in which the proofs reason about them. None of this
// is compiled.

import ./network { Network }

// Whether some chain of spaces, joined by passages, leads from one of `starts` to `space`, and
// `allows` each of its stops.
internal spec fn has_route(
  network: Network,
  starts: [Int],
  space: Int,
  allows: fn(Int) -> Bool,
) -> Bool {
  any route: Route {
    route.leads(network, starts, space) and every stop in route.stops { allows(stop) }
  }
}

spec data Route { stops: List<Int> }

spec fn Route.leads(self, network: Network, starts: [Int], to: Int) -> Bool {
  @stops.size > 0
    and starts.has(@stops[0])
    and @stops[@stops.size - 1] == to
    and (every stop in @stops { 0 <= stop < network.spaces.size })
    and every index in 1..@stops.size {
      any passage: Int { network.joins(passage, @stops[index - 1], @stops[index]) }
    }
}

// A start is a route by itself.
internal proof fn route_begins(
  network: Network,
  starts: [Int],
  space: Int,
  allows: fn(Int) -> Bool,
) {
  require starts.has(space), 0 <= space < network.spaces.size, allows(space)
  claim has_route(network, starts, space, allows)

  route_is_found(network, Route { stops: [space] }, starts, space, allows)
}

// A route can take one more stop.
internal proof fn route_extends(
  network: Network,
  starts: [Int],
  from: Int,
  to: Int,
  allows: fn(Int) -> Bool,
) {
  require has_route(network, starts, from, allows), allows(to)
  require any passage: Int { network.joins(passage, from, to) }
  claim has_route(network, starts, to, allows)

  prove every route: Route {
    if route.leads(network, starts, from) and (every stop in route.stops { allows(stop) }) {
      has_route(network, starts, to, allows)
    }
  } by {
    route_is_found(network, Route { stops: route.stops + [to] }, starts, to, allows)
  }
}

// What `holds` at the start of a route, and spreads from each stop to the next, holds at its end.
internal proof fn route_carries(
  network: Network,
  starts: [Int],
  space: Int,
  allows: fn(Int) -> Bool,
  holds: fn(Int) -> Bool,
) {
  require has_route(network, starts, space, allows)
  require every start in starts {
    if 0 <= start < network.spaces.size and allows(start) { holds(start) }
  }

  require every passage: Int, from: Int, to: Int {
    if network.joins(passage, from, to) and holds(from) and allows(to) { holds(to) }
  }

  claim holds(space)

  prove every route: Route {
    if route.leads(network, starts, space) and (every stop in route.stops { allows(stop) }) {
      holds(space)
    }
  } by {
    prove every index in 0..route.stops.size { holds(route.stops[index]) }
  }
}

// Gives the prover the route that `has_route` says exists.
proof fn route_is_found(
  network: Network,
  route: Route,
  starts: [Int],
  space: Int,
  allows: fn(Int) -> Bool,
) {
  require route.leads(network, starts, space), every stop in route.stops { allows(stop) }
  claim has_route(network, starts, space, allows)
}
