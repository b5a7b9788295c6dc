// Finds the cycles in a graph. paths.stet says what one is.
import graph
import ./paths { has_edge, is_graph, reaches, share_cycle }

// Gives each node a root, which stands for all the nodes that it can reach and be reached from.
pub fn roots(edges: [List<Size>]) -> List<Size> {
  require edges.all(targets => targets.all(target => target < edges.size))
  claim result.size == edges.size
  claim every node, root in result { root < edges.size and share_cycle(edges, node, root) }
  claim every a in 0..edges.size {
    every b in 0..edges.size { (result[a] == result[b]) == share_cycle(edges, a, b) }
  }

  backward = reversed(edges)
  var found: List<Size?> = List.filled(edges.size, none)
  order = dead_ends_first(edges)
  for root in order {
    // Each cycle is marked as a whole, so a later search is never cut off from part of its own.
    invariant found.size == edges.size and are_whole_cycles(edges, found)

    if found[root] is none { mark_cycle(edges, backward, root, edit found) }
  }

  root_of = found.map(root => root else panic("every node was visited"))
  prove every a in 0..edges.size {
    every b in 0..edges.size {
      if root_of[a] == root_of[b] { share_cycle(edges, a, b) }
    }
  } by {
    paths.reaches_onward(edges, a, root_of[a], b)
  }

  root_of
}

// Any order gives the same cycles. In this one, no search strays from the cycle that it starts in,
// so the time is linear.
fn dead_ends_first(edges: [List<Size>]) -> List<Size> {
  claim every node in result { node < edges.size }
  claim every node in 0..edges.size { result.has(node) }

  ranks = graph.Graph
    .of(edges, (out, targets) => {
      for target in targets { out.add(target) }
    })
    .strongly_connected_components().labels
  nodes: List<Size> = List.filled_by(edges.size, node => node)
  nodes.sorted_by(node => ranks[node])
}

spec fn are_whole_cycles(edges: [List<Size>], found: [Size?]) -> Bool {
  every node, mark in found {
    if mark is some(root) {
      root < edges.size and share_cycle(edges, node, root) and every other, other_mark in found {
        if share_cycle(edges, node, other) { other_mark == mark }
      }
    }
  }
}

// A root's cycle is the nodes ahead of it that also lead back to it.
fn mark_cycle(edges: [List<Size>], backward: [List<Size>], root: Size, edit found: [Size?]) {
  proved require is_graph(edges) and is_reverse(edges, backward) and found.size == edges.size
  proved require root < edges.size and found[root] is none and are_whole_cycles(edges, found)
  claim are_whole_cycles(edges, found) and found[root] is not none
  claim every node in 0..found.size {
    if (old found)[node] is not none { found[node] is not none }
  }

  ahead = search(edges, root, node => node < found.size and found[node] is none)

  cycle = search(backward, root, node => ahead.has(node))
  prove every node in 0..edges.size { cycle.has(node) == share_cycle(edges, root, node) } by {
    paths.reaches_back(backward, edges, root, node)
  }

  spec before = found
  for node in cycle { found[node] = root }

  proof one_more_cycle(edges, before, found, root)
}

proof fn one_more_cycle(edges: [List<Size>], before: [Size?], after: [Size?], root: Size) {
  require before.size == edges.size and after.size == edges.size and root < edges.size
  require are_whole_cycles(edges, before)
  require every node in 0..edges.size {
    after[node] == if share_cycle(edges, root, node) { some(root) } else { before[node] }
  }

  claim are_whole_cycles(edges, after)

  prove every a in 0..edges.size {
    every b in 0..edges.size {
      if share_cycle(edges, a, b) { share_cycle(edges, root, a) == share_cycle(edges, root, b) }
    }
  } by {
    paths.reaches_onward(edges, root, a, b)
  }
}

// Returns the nodes that `start` leads to, through open nodes only.
fn search(edges: [List<Size>], start: Size, is_open: pure fn(Size) -> Bool) -> Set<Size> {
  proved require is_graph(edges) and start < edges.size
  proved require every node in 0..edges.size {
    if share_cycle(edges, start, node) { is_open(node) }
  }

  claim every node in result {
    node < edges.size and is_open(node) and reaches(edges, start, node)
  }

  claim every node in 0..edges.size {
    if share_cycle(edges, start, node) { result.has(node) }
  }

  proof paths.reaches_itself(edges, start)
  var seen = Set<Size>(), pending: List<Size> = [start]
  seen.add(start)
  while pending.pop() is some(node) {
    invariant seen.has(start) and every waiting in pending { seen.has(waiting) }
    invariant every met in seen {
      met < edges.size and is_open(met) and reaches(edges, start, met)
    }

    invariant every met in seen {
      pending.has(met) or every next in edges[met] { seen.has(next) or not is_open(next) }
    }

    for at, next in edges[node] {
      invariant seen.has(start)
        and seen.has(node)
        and every waiting in pending { seen.has(waiting) }
      invariant every met in seen {
        met < edges.size and is_open(met) and reaches(edges, start, met)
      }

      invariant every done in edges[node][..at] { seen.has(done) or not is_open(done) }
      invariant every met in seen {
        met == node
          or pending.has(met)
          or every target in edges[met] { seen.has(target) or not is_open(target) }
      }

      if is_open(next) and not seen.has(next) {
        proof paths.reaches_by_edge(edges, start, node, next)
        seen.add(next)
        pending.push(next)
      }
    }
  }

  prove every node in 0..edges.size {
    if share_cycle(edges, start, node) { seen.has(node) }
  } by {
    holds_cycle(edges, seen, start, node)
  }

  seen
}

spec fn is_reverse(edges: [List<Size>], backward: [List<Size>]) -> Bool {
  backward.size == edges.size and is_graph(backward) and every a in 0..edges.size {
    every b in 0..edges.size { has_edge(edges, a, b) == has_edge(backward, b, a) }
  }
}

fn reversed(edges: [List<Size>]) -> List<List<Size>> {
  proved require is_graph(edges)
  claim is_reverse(edges, result)

  var backward = List.filled(edges.size, List<Size>())
  for from, targets in edges {
    invariant every b, sources in backward {
      every a in sources { a < from and has_edge(edges, a, b) }
    }

    invariant every a in 0..from {
      every b in edges[a] { backward[b].has(a) }
    }

    for to in targets { backward[to].push(from) }
  }

  backward
}

// Each node on a path inside a cycle is in that cycle too.
proof fn holds_cycle(edges: [List<Size>], seen: Set<Size>, start: Size, node: Size) {
  require is_graph(edges) and seen.has(start) and start < edges.size
  require every met in seen {
    met < edges.size and every next in edges[met] {
      if share_cycle(edges, start, next) { seen.has(next) }
    }
  }

  claim if share_cycle(edges, start, node) { seen.has(node) }

  prove every a in 0..edges.size {
    every b in edges[a] {
      if reaches(edges, start, a) and reaches(edges, b, start) {
        reaches(edges, a, start) and reaches(edges, start, b)
      }
    }
  } by {
    paths.edge_reaches(edges, a, b, start)
    paths.reaches_by_edge(edges, start, a, b)
  }

  paths.along_path(
    edges,
    start,
    node,
    at => 0 <= at < edges.size and (seen.has(at) or not reaches(edges, at, start)),
  )
}
