// Puts matches in groups. Two share a group if their functions recurse together in either run, or a
// chain of such recursions links them.
import ./cycles
import ./paths { has_edge, share_cycle }
import ./profile { Profile }

// `group_of` has the number of each match's group.
pub data Grouping { group_of: List<Size>, count: Size }

// Whether each recursion is wholly in this set of matches, or wholly outside it.
pub spec fn splits_no_recursion(chosen: Set<Size>, run: Profile, match_of: [Size]) -> Bool {
  every a, a_match in match_of {
    every b, b_match in match_of {
      if run.recurse_together(a, b) { chosen.has(a_match) == chosen.has(b_match) }
    }
  }
}

spec fn joins_recursions(group_of: [Size], run: Profile, match_of: [Size]) -> Bool {
  every a, a_match in match_of {
    every b, b_match in match_of {
      if run.recurse_together(a, b) { group_of.get(a_match) == group_of.get(b_match) }
    }
  }
}

// `before_match` and `after_match` have the number of each function's match.
pub fn Grouping.new(
  before: Profile,
  before_match: [Size],
  after: Profile,
  after_match: [Size],
  match_count: Size,
) -> Grouping {
  require before_match.size == before.functions.size and after_match.size == after.functions.size
  claim result.group_of.size == match_count
  claim joins_recursions(result.group_of, before, before_match)
  claim joins_recursions(result.group_of, after, after_match)

  // Nothing else is joined: any way to part the matches that splits a group splits a recursion.
  claim every chosen: Set<Size> {
    if splits_no_recursion(chosen, before, before_match)
        and splits_no_recursion(chosen, after, after_match) {
      every a, a_group in result.group_of {
        every b, b_group in result.group_of {
          if a_group == b_group { chosen.has(a) == chosen.has(b) }
        }
      }
    }
  }

  // Cycles are found in each run by itself. If f calls g in one and g calls f in the other, neither
  // recursed.
  before_ties = ties(before, before_match)
  after_ties = ties(after, after_match)
  numbered(connected(before_ties + after_ties, match_count))
}

spec fn splits_no_tie(chosen: Set<Size>, ties: [(Size, Size)]) -> Bool {
  every tie in ties { chosen.has(tie.0) == chosen.has(tie.1) }
}

// Ties each function's match to that of its cycle's root.
fn ties(run: Profile, match_of: [Size]) -> List<(Size, Size)> {
  proved require match_of.size == run.functions.size
  claim result.size == match_of.size and every at, tie in result { tie.0 == match_of[at] }
  claim every a, a_tie in result {
    every b, b_tie in result {
      if run.recurse_together(a, b) { a_tie.1 == b_tie.1 }
    }
  }

  claim every chosen: Set<Size> {
    if splits_no_recursion(chosen, run, match_of) { splits_no_tie(chosen, result) }
  }

  roots = run.cycle_roots()
  List.filled_by(roots.size, position => (match_of[position], match_of[roots[position]]))
}

// Gives the same label to the numbers that a chain of ties links.
fn connected(ties: [(Size, Size)], count: Size) -> List<Size> {
  claim result.size == count
  claim every tie in ties {
    tie.0 < count and tie.1 < count and result[tie.0] == result[tie.1]
  }

  claim every chosen: Set<Size> {
    if splits_no_tie(chosen, ties) {
      every number, label in result { chosen.has(number) == chosen.has(label) }
    }
  }

  var edges = List.filled(count, List<Size>())
  for at, (a, b) in ties {
    invariant every tie in ties[..at] {
      has_edge(edges, tie.0, tie.1) and has_edge(edges, tie.1, tie.0)
    }

    invariant every from, targets in edges {
      every to in targets {
        any tie in ties {
          (tie.0 == from and tie.1 == to) or (tie.1 == from and tie.0 == to)
        }
      }
    }

    edges[a].push(b)
    edges[b].push(a)
  }

  labels = cycles.roots(edges)
  prove every tie in ties { share_cycle(edges, tie.0, tie.1) } by {
    paths.edge_reaches(edges, tie.0, tie.1, tie.1)
  }

  prove every chosen: Set<Size> {
    if splits_no_tie(chosen, ties) {
      every number, label in labels { chosen.has(number) == chosen.has(label) }
    }
  } by {
    prove every number, label in labels { chosen.has(number) == chosen.has(label) } by {
      paths.along_path(
        edges,
        number,
        label,
        node => 0 <= node < count and chosen.has(node) == chosen.has(number),
      )
    }
  }

  labels
}

// Numbers the labels from 0 with no gaps.
fn numbered(labels: [Size]) -> Grouping {
  claim result.group_of.size == labels.size
  claim every a, a_label in labels {
    every b, b_label in labels {
      (result.group_of[a] == result.group_of[b]) == (a_label == b_label)
    }
  }

  var numbers = Map<Size, Size>()
  for label in labels {
    invariant every _, number in numbers { number < numbers.size }
    invariant every a, a_number in numbers {
      every b, b_number in numbers { a == b or a_number != b_number }
    }

    if not numbers.has(label) { numbers[label] = numbers.size }
  }

  group_of = labels.map(label => numbers.get(label) else panic("it was just numbered"))
  Grouping { group_of, count: numbers.size }
}
