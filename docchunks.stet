// Cuts a document tree into consecutive pieces under a size limit, and repeats the headings and
// table headers that each piece needs.

pub module

import ./src/tree

pub type Node<T: Owned> = tree.Node<T>
pub type Mark = tree.Mark
