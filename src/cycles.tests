expect roots([]) == []

test "a cycle leaves out what only leads into it or out of it" {
  found = roots([[1], [2], [1, 3], [3]])
  expect found[1] == found[2] and Set.of(found).size == 3
}

// The proof says nothing about time. Searches that strayed would take 200 million steps here.
test "a long chain is quick, whichever way it runs" {
  count = 20_000
  step = each(1, -1)
  edges: List<List<Size>> = List.filled_by(count, node => {
    if 0 <= node + step < count { [node + step] } else { [] }
  })

  expect roots(edges) == List.filled_by(count, node => node)
}
