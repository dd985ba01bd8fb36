// Labels that say `count` make `sizes[count - 1]` pieces. Returns the count that's settled on, if
// cuts can only be added to make up `least_made_up` or more.
fn settled(sizes: [Size], least_made_up: Size = 0) -> Size {
  var search = Search.new()
  loop {
    size = sizes[search.count - 1]
    is_made_up = size < search.count and search.is_exhausted() and search.count >= least_made_up
    if size == search.count or is_made_up { return search.count }
    search.advance(size)
  }
}

test "one piece with no label is settled, whatever labels would do" { expect settled([1]) == 1 }

test "the count is the first that comes out true, going up from that with no labels" {
  expect settled([2, 3, 4, 4, 5]) == 4
}

test "a true count is looked for between two that lead to each other" {
  expect settled([2, 6, 3, 2, 2, 2]) == 3
}

test "if no count comes out true, cuts are added to make up the larger one" {
  expect settled([3, 3, 4, 2]) == 4
  expect settled([5, 1, 1, 1, 1]) == 2
}

test "the count rises if no cuts serve" {
  expect settled([2, 1, 1, 1], least_made_up: 3) == 3
  expect settled([2, 1, 5, 1, 5, 1], least_made_up: 6) == 5
}

type PieceCount = Size where 1 <= it <= 20

test "any way that pieces depend on the count settles" (sizes: [PieceCount; 20]) {
  count = settled(sizes.map(size => Size(size)))
  expect (count == 1) == (sizes[0] == 1)
  expect sizes[count - 1] == count or (sizes[count - 1] < count and sizes[count - 2] >= count)
}
