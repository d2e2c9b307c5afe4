type Unknown = Size where it < 12

test "every unknown has one column, and every pair in a group has a slot" (
  triples: List<(Unknown, Unknown, Unknown)>,
) {
  groups = triples.map(((a, b, c)) => copy [Size(a), Size(b), Size(c)][..])
  pattern = Pattern(12, groups)
  expect pattern.unknowns.sorted() == List.filled_by(12, i => Size(i))
  for (a, b, c) in triples {
    expect pattern.slot(a, b) == pattern.slot(b, a)
    expect (pattern.slot(a, b) == pattern.slot(a, c)) == (b == c)
  }
}

test "a star needs no fill, whether or not its center counts as a hub" {
  leaves = each(10, 2000)
  groups: List<List<Size>> = List.filled_by(leaves, leaf => [0, leaf + 1])
  expect Pattern(leaves + 1, groups).rows.size == 2 * leaves + 1
}

test "a grid needs far less fill than it would row by row" {
  side = 60
  var groups = List<List<Size>>()
  for node in 0..side * side {
    if node % side > 0 { groups.push([node - 1, node]) }
    if node >= side { groups.push([node - side, node]) }
  }

  expect Pattern(side * side, groups).rows.size < side.pow(3) / 3
}

test "a rider comes just before its carrier, and keeps its slots" (
  pairs: List<(Unknown, Unknown)>,
) {
  groups = pairs.map(((a, b)) => copy [Size(a), Size(b)][..])
  pattern = Pattern(12, groups, Map.of_pairs([(Size(11), Size(3))]))
  expect pattern.unknowns.sorted() == List.filled_by(12, i => Size(i))
  expect pattern.columns[11] + 1 == pattern.columns[3]
  for (a, b) in pairs { expect pattern.slot(a, b) == pattern.slot(b, a) }
}
