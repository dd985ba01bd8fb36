// Says where a range of positions has something to read. `content` has an entry for each position.

pub fn is_blank(content: [Bool], start: Size, end: Size) -> Bool {
  claim start <= end and result == not has_content(content, start, end)

  not content[start..end].has(true)
}

pub fn find_content(content: [Bool], start: Size, end: Size) -> Size? {
  start + try content[start..end].find(true)
}

pub fn find_last_content(content: [Bool], start: Size, end: Size) -> Size? {
  start + try content[start..end].find_last(true)
}

// The claims above are written in these terms.

pub spec fn has_content(content: [Bool], start: Int, end: Int) -> Bool {
  any at in 0..content.size { start <= at < end and content[at] }
}
