// Facts about reaching, which only proofs use.
part of network

pub proof fn reaches_itself(network: Network, module: Int) {
  claim network.reaches(module, module)
  prove network.connects(Chain { modules: [module] }, module, module)
}

pub proof fn reaches_onward(network: Network, start: Int, from: Int, to: Int) {
  require network.reaches(start, from) and network.has_link(from, to)
  claim network.reaches(start, to)
  prove every chain: Chain {
    if network.connects(chain, start, from) { network.reaches(start, to) }
  } by {
    prove network.connects(Chain { modules: chain.modules + [to] }, start, to)
  }
}

// Whatever is true of a module, and passes along every link, is true of all that it reaches.
pub proof fn spreads(network: Network, holds: fn(Int) -> Bool, from: Int, to: Int) {
  require network.reaches(from, to) and holds(from)
  require every a: Int, b: Int {
    if holds(a) and network.has_link(a, b) { holds(b) }
  }

  claim holds(to)
  prove every chain: Chain {
    if network.connects(chain, from, to) { holds(to) }
  } by {
    prove every i in 0..chain.modules.size { holds(chain.modules[i]) }
  }
}

pub proof fn reaches_through(network: Network, from: Int, middle: Int, to: Int) {
  require network.reaches(from, middle) and network.reaches(middle, to)
  claim network.reaches(from, to)

  prove every a: Int, b: Int {
    if network.reaches(from, a) and network.has_link(a, b) { network.reaches(from, b) }
  } by {
    reaches_onward(network, from, a, b)
  }

  spreads(network, module => network.reaches(from, module), middle, to)
}

pub proof fn reaches_by_link(network: Network, from: Int, to: Int) {
  require network.has_link(from, to)
  claim network.reaches(from, to)

  reaches_itself(network, from)
  reaches_onward(network, from, from, to)
}

pub spec fn are_opposite(forward: Network, backward: Network) -> Bool {
  every from: Int, to: Int { backward.has_link(to, from) == forward.has_link(from, to) }
}

pub proof fn reaches_backward(forward: Network, backward: Network) {
  require are_opposite(forward, backward)
  claim every from: Int, to: Int { backward.reaches(to, from) == forward.reaches(from, to) }

  prove every from: Int, to: Int {
    if forward.reaches(from, to) { backward.reaches(to, from) }
  } by {
    retraces(forward, backward, from, to)
  }

  prove every from: Int, to: Int {
    if backward.reaches(to, from) { forward.reaches(from, to) }
  } by {
    // The same argument works with the two networks swapped.
    retraces(backward, forward, to, from)
  }
}

proof fn retraces(forward: Network, backward: Network, from: Int, to: Int) {
  require are_opposite(forward, backward) and forward.reaches(from, to)
  claim backward.reaches(to, from)

  reaches_itself(backward, from)
  prove every a: Int, b: Int {
    if backward.reaches(a, from) and forward.has_link(a, b) { backward.reaches(b, from) }
  } by {
    reaches_by_link(backward, b, a)
    reaches_through(backward, b, a, from)
  }

  spreads(forward, module => backward.reaches(module, from), from, to)
}

pub proof fn is_transitive(network: Network) {
  claim every a: Int, b: Int, c: Int {
    if network.reaches(a, b) and network.reaches(b, c) { network.reaches(a, c) }
  } by {
    reaches_through(network, a, b, c)
  }
}
