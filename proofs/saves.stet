// Why marks that suit a tree are within the format's limits.

part of saves

spec fn Marks.is_writable(self) -> Bool {
  0 <= Int(@current) <= Int(@last_undone) < Int(@next_id) and are_writable(@bookmarks)
}

spec fn are_writable(ids: [StepId]) -> Bool {
  is_ascending(ids) and every id in ids { 0 < Int(id) <= Size.largest() }
}

proof fn suited_marks_are_writable(save: Stored) {
  require save.marks.suit(save.tree, save.undone)
  claim save.marks.is_writable()

  descendants_are_newer(save.tree, save.undone, save.marks.current)
}
