test "the treemap has a shape for each category, and a labeled one for each item" {
  svg = treemap().text()
  var shapes = 0
  for category in budget {
    :group(_, items) = category else panic("a category is a group")
    shapes += 1 + items.size
    for item in items {
      expect item is :leaf(name, _) and svg.contains(">{name}</text>")
    }
  }

  expect svg.count("<polygon") == shapes
}
