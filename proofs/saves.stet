// Why marks that suit a tree are within the format's limits.

part of saves

spec fn Marks.is_writable(self) -> Bool {
  0 <= Int(@current) <= Int(@last_undone) < Int(@next_id) and are_writable(@bookmarks)
}

spec fn are_writable(ids: [StepId]) -> Bool {
  is_ascending(ids) and every id in ids { 0 < Int(id) <= Size.largest() }
}

proof fn suited_marks_are_writable(save: Stored) {
  require save.marks.suit(save.tree, save.undone)
  claim save.marks.is_writable()

  descendants_are_newer(save.tree, save.undone, save.marks.current)
}

// The marks only name the first undo, but that settles the rest.
pub proof fn same_undos(save: Stored, tree: Tree, undone: [StepId]) {
  require save.tree.parameter_size == tree.parameter_size, save.tree.records == tree.records
  require save.marks.suit(save.tree, save.undone), save.marks.suit(tree, undone)
  claim save.undone == undone

  records_settle_steps(save.tree, tree)
  same_chain(tree, save.undone, undone, save.marks.current)
}

proof fn same_chain(tree: Tree, ids: [StepId], others: [StepId], top: StepId) {
  require tree.leads_up(ids, top), tree.leads_up(others, top)
  require (ids.first() else top) == (others.first() else top)
  decreases ids.size
  claim ids == others

  descendants_are_newer(tree, ids, top)
  descendants_are_newer(tree, others, top)
  if ids.size > 0 { same_chain(tree, ids[1..], others[1..], top) }
}
