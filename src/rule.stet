// What the caller says about each node.

// With no field set, a node may be cut anywhere, and is reopened in the next piece.
pub data Rule {
  // The node is never cut, and the rules of the nodes inside it aren't asked for.
  stays_whole: Bool = false,
  // The node is in one piece with the first word or whole node after it, if both would fit.
  stays_with_next: Bool = false,
  // The node is copied into each piece that starts in its later siblings, before the end of the
  // content of the section that it starts or is in. It's never cut either.
  repeats: Bool = false,
  // The node starts a section, which ends at the next sibling with the same level or a smaller one.
  // Among siblings, the highest boundary is the one before the smallest level.
  section_level: u8? = none,
  // The node is part of running text, as a link or a bold word is. Its edges rank as the text there
  // does, and not as boundaries between nodes.
  is_inline: Bool = false,
  // If this is false, as for an empty anchor, the node is never cut, and counts as white space with
  // all that's inside it. So it isn't what a heading stays with, and a blank piece may hold it.
  is_content: Bool = true,
}

// The rule for a heading, where an `<h2>` has level 2.
pub fn Rule.heading(level: u8) -> Rule { Rule { ..Rule.header(), section_level: level } }

// The rule for a table's header or caption, or for the title of a node that holds its section.
pub fn Rule.header() -> Rule {
  Rule { stays_whole: true, stays_with_next: true, repeats: true }
}
