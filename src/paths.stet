// What a path and a cycle are, for claims. Nodes are numbered, and `edges[n]` lists the nodes that
// n leads to. Nothing here is built.

pub spec fn is_graph(edges: [List<Size>]) -> Bool {
  every targets in edges {
    every target in targets { target < edges.size }
  }
}

pub spec fn has_edge(edges: [List<Size>], from: Int, to: Int) -> Bool {
  0 <= from < edges.size and any target in edges[from] { target == to }
}

spec fn reaches_within(edges: [List<Size>], from: Int, to: Int, steps: Int) -> Bool {
  if from == to { return true }
  steps > 0 and any last in 0..edges.size {
    has_edge(edges, last, to) and reaches_within(edges, from, last, steps - 1)
  }
}

spec data Steps { count: Int }

pub spec fn reaches(edges: [List<Size>], from: Int, to: Int) -> Bool {
  opaque
  any steps: Steps { reaches_within(edges, from, to, steps.count) }
}

// Every node shares a cycle with itself.
pub spec fn share_cycle(edges: [List<Size>], a: Int, b: Int) -> Bool {
  reaches(edges, a, b) and reaches(edges, b, a)
}

pub proof fn reaches_itself(edges: [List<Size>], node: Int) { claim reaches(edges, node, node) }

proof fn reaches_in_steps(edges: [List<Size>], from: Int, to: Int, steps: Steps) {
  require reaches_within(edges, from, to, steps.count)
  claim reaches(edges, from, to)
}

pub proof fn reaches_by_edge(edges: [List<Size>], from: Int, last: Int, to: Int) {
  require reaches(edges, from, last) and has_edge(edges, last, to)
  claim reaches(edges, from, to)

  prove every steps: Steps {
    if reaches_within(edges, from, last, steps.count) { reaches(edges, from, to) }
  } by {
    prove reaches_within(edges, from, last, max(steps.count, 0))
    reaches_in_steps(edges, from, to, Steps { count: max(steps.count, 0) + 1 })
  }
}

// Any rule that holds at the start of a path, and that each edge keeps, holds at its end.
pub proof fn along_path(edges: [List<Size>], from: Int, to: Int, rule: fn(Int) -> Bool) {
  require rule(from)
  require every a in 0..edges.size {
    every b in edges[a] {
      if rule(a) and reaches(edges, from, a) { rule(b) }
    }
  }

  claim if reaches(edges, from, to) { rule(to) }

  prove every steps: Steps {
    if reaches_within(edges, from, to, steps.count) { rule(to) }
  } by {
    along_steps(edges, from, to, steps.count, rule)
  }
}

proof fn along_steps(edges: [List<Size>], from: Int, to: Int, steps: Int, rule: fn(Int) -> Bool) {
  require rule(from)
  require every a in 0..edges.size {
    every b in edges[a] {
      if rule(a) and reaches(edges, from, a) { rule(b) }
    }
  }

  claim if reaches_within(edges, from, to, steps) { rule(to) }
  decreases steps

  if steps > 0 {
    prove every last in 0..edges.size {
      if reaches_within(edges, from, last, steps - 1) { rule(last) and reaches(edges, from, last) }
    } by {
      along_steps(edges, from, last, steps - 1, rule)
    }
  }
}

pub proof fn reaches_onward(edges: [List<Size>], a: Int, b: Int, c: Int) {
  claim if reaches(edges, a, b) and reaches(edges, b, c) { reaches(edges, a, c) }

  if reaches(edges, a, b) {
    prove every last in 0..edges.size {
      every next in edges[last] {
        if reaches(edges, a, last) { reaches(edges, a, next) }
      }
    } by {
      reaches_by_edge(edges, a, last, next)
    }

    along_path(edges, b, c, node => reaches(edges, a, node))
  }
}

pub proof fn edge_reaches(edges: [List<Size>], from: Int, to: Int, beyond: Int) {
  claim if has_edge(edges, from, to) and reaches(edges, to, beyond) { reaches(edges, from, beyond) }

  if has_edge(edges, from, to) {
    reaches_by_edge(edges, from, from, to)
    reaches_onward(edges, from, to, beyond)
  }
}

pub proof fn reaches_back(edges: [List<Size>], backward: [List<Size>], from: Int, to: Int) {
  require every a in 0..edges.size {
    every b in edges[a] { has_edge(backward, b, a) }
  }

  claim if reaches(edges, from, to) { reaches(backward, to, from) }

  prove every a in 0..edges.size {
    every b in edges[a] {
      if reaches(backward, a, from) { reaches(backward, b, from) }
    }
  } by {
    edge_reaches(backward, b, a, from)
  }

  along_path(edges, from, to, node => reaches(backward, node, from))
}
