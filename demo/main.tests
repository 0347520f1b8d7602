test "the treemap has a shape for each category, and a labeled one for each item" {
  svg = treemap().text()
  expect svg.count("<polygon") == budget.sum(category => 1 + category.items.size)
  for category in budget {
    for (name, _) in category.items { expect svg.contains(">{name}</text>") }
  }
}
