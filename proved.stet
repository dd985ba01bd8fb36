// A function that takes closures is proved for those that it's given. These calls give it stored
// functions, about which nothing is known, so the proofs hold for any measure, rules and label.

import ./docchunks { Node, Piece, Rule }

pub data Policy {
  measure: fn(Node<Text>) -> Int,
  rule_for: fn(Node<Text>) -> Rule,
  label: (fn(Int, Int) -> Node<Text>)?,
}

pub fn split_by_any_policy(
  document: Node<Text>,
  limit: Int,
  policy: Policy,
  overlap: Int,
) -> List<Piece<Text>> {
  claim fails == document.has_marks()
  claim if succeeds {
    every piece in result { policy.measure(piece.tree) <= limit or piece.is_oversized }
  }

  docchunks.split(
    document,
    limit,
    node => policy.measure(node),
    node => policy.rule_for(node),
    overlap,
    policy.label,
  )
}
