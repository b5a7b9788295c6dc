expect roots([]) == []

test "a cycle leaves out what only leads into it or out of it" {
  found = roots([[1], [2], [1, 3], [3]])
  expect found[1] == found[2] and Set.of(found).size == 3
}

// The proof says nothing about time. Searches that strayed would take 200 million steps here.
test "a long chain is quick, whichever way it runs" {
  count = 20_000
  step = each(1, -1)
  edges: List<List<Size>> = List.filled_by(count, node => {
    if 0 <= node + step < count { [node + step] } else { [] }
  })

  expect roots(edges) == List.filled_by(count, node => node)
}

// This checks the definitions in paths.stet, which the proof takes as given.
test "nodes share a root if a table of who reaches whom says so" (arrows: List<(u8, u8)>) {
  count = 7
  var edges = List.filled(count, List<Size>())
  var leads = List.filled_by(count, from => List.filled_by(count, to => from == to))
  for (from, to) in arrows.first_items(12) {
    edges[from % 7].push(to % 7)
    leads[from % 7][to % 7] = true
  }

  for via in 0..count {
    for from in 0..count {
      for to in 0..count {
        if leads[from][via] and leads[via][to] { leads[from][to] = true }
      }
    }
  }

  found = roots(edges)
  for a in 0..count {
    for b in 0..count {
      expect (found[a] == found[b]) == (leads[a][b] and leads[b][a])
    }
  }
}
