test "a list's items are numbered from its start" {
  items: List<Node<Text>> = [Node.leaf("li", "a"), Node.leaf("li", "b")]
  expect Node.numbered("ol", items).children.map(item => item.number) == [1, 2]
  expect Node.numbered("ol", items, start: -1).children.map(item => item.number) == [-1, 0]
  expect Node.numbered("ol", items, Int.max_value() - 1).children[1].number == Int.max_value()
}

test "a list starts at its first child that has a number" {
  var list = Node<Text>.branch("ol", [Node.leaf("title", "Steps")])
  expect list.first_number() is none
  list.children.push(Node { value: "li", number: 7 })
  expect list.first_number() == 7
}
