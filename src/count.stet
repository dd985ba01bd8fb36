// Finds how many pieces there are when they have labels. A label says the count and takes room, so
// the count depends on itself.

// The next plan to try has the labels of `count` pieces. The search is over when it has that many.
pub type Search {
  pub readonly count: Size = 1,
  // Labels that say `low` make more pieces than that, and those that say `high` make fewer.
  pub readonly low: Size = 0,
  pub readonly high: Size? = none,
}
  claim @count > @low and (@count == 1 or @low >= 1) and @high != 1
  claim if @high is some(above) { @low >= 1 and (@count < above or above == @low + 1) }

pub fn Search.new() -> Search { Search {} }

// No count is left between one that's too small and one that's too large, so cuts may be added.
pub fn Search.is_exhausted(self) -> Bool { @high == @low + 1 }

// Moves on from a plan that had `size` spans, and couldn't be given `count`.
pub fn Search.advance(edit self, size: Size) {
  require size >= 1 and size != @count

  claim @low == old @low or (@low == old @count and size > @low)
  claim @high == old @high or (@high == old @count and size < old @count)

  if @is_exhausted() {
    // From here the count only rises. A cut at every boundary always serves, so that ends.
    @count = max(size, @count + 1)
  } else {
    (low, high) = if size > @count { (@count, @high) } else { (@low, some(@count)) }
    self = Search { count: next_count(size, low, high), low, high }
  }
}

// Tries the count that the last plan came to, unless that's ruled out. If every count is, cuts will
// be added to make up `high`.
fn next_count(size: Size, low: Size, high: Size?) -> Size {
  above = high else return size
  if low < size < above { size } else { (low + above + 1) / 2 }
}
