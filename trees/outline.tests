fn sample() -> Outline {
  Outline([
    :group("a", [:leaf("b", 1.0), :group("c", [:leaf("d", 2.0), :leaf("e", 4.0)])]),
    :group("f", []),
    :leaf("g", 8.0),
  ])
}

test "each group is listed just before its descendants" {
  outline = sample()
  expect outline.entries.map(entry => entry.label).join("") == "abcdefg"
  expect outline.entries.map(entry => entry.depth) == [0, 1, 1, 2, 2, 0, 0]
  expect outline.entries.map(entry => entry.parent) == [none, 0, 0, 2, 2, none, none]
  expect outline.ends == [5, 2, 5, 4, 5, 6, 7]
  expect outline.heights() == [2, 0, 1, 0, 0, 0, 0]
  expect outline.top == [0, 5, 6]
  expect outline.children == [[1, 2], [], [3, 4], [], [], [], []]
}

test "a path counts siblings, and not their descendants" {
  expect sample().path_to(0) == [0]
  expect sample().path_to(4) == [0, 1, 1]
  expect sample().path_to(6) == [2]
}

test "a group's sum is that of its leaves" {
  values = sample().entries.map(entry => entry.share else 99.0)
  expect sample().sum_up(values) == [7.0, 1.0, 6.0, 2.0, 4.0, 0.0, 8.0]
}

test "a tree may be deeper than the stack" {
  var node = Node.leaf("x", 1.0)
  for _ in 0..200_000 { node = :group("g", [node]) }
  expect Outline([node]).path_to(200_000) == List<Size>.filled(200_001, 0)
}
