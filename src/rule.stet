// What the caller says about each node.

// With no field set, a node may be cut anywhere, and is reopened in the next piece.
pub data Rule {
  // The node is never cut, and the rules of the nodes inside it aren't asked for.
  stays_whole: Bool = false,
}
