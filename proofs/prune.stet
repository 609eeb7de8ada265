// Why redo still retraces what's left of the undos.

part of prune

pub proof fn still_leads_up(tree: Tree, kept: Tree, is_kept: [Bool], ids: [StepId], top: StepId) {
  spec left = ids.filter(id => kept.has(id))
  spec start = tree.steps.find_where(step => step.id == (ids.first() else top))

  require is_kept.size == tree.steps.size, tree.leads_up(ids, top), tree.has(top), kept.has(top)
  require every index, step in tree.steps {
    kept.has(step.id) == is_kept[index]
      and if is_kept[index] {
        kept.parent_of(step.id)
          == tree.nearest_kept(step.parent, is_kept).map(above => tree.steps[above].id)
      }
  }

  decreases ids.size

  claim kept.leads_up(left, top)
  claim start is some(index)
    and tree.nearest_kept(index, is_kept) is some(above)
    and tree.steps[above].id == (left.first() else top)

  if ids.size > 0 {
    still_leads_up(tree, kept, is_kept, ids[1..], top)
    prove left
      == (if kept.has(ids[0]) { [ids[0]] } else { [] }) + ids[1..].filter(id => kept.has(id))
  }
}

proof fn first_to_stay(tree: Tree, kept: Tree, is_kept: [Bool], ids: [StepId]) {
  require is_kept.size == tree.steps.size  // `stays` is code, so it can't take a list of any size.
  require every id in ids { kept.has(id) == stays(tree, id, is_kept) }
  decreases ids.size
  claim ids.filter(id => kept.has(id)).first() == ids.first_where(id => stays(tree, id, is_kept))

  if ids.size > 0 { first_to_stay(tree, kept, is_kept, ids[1..]) }
}
