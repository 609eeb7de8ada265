// Which steps have to stay.
//
// A step is *pinned* if it's current or bookmarked. A save or an upgrade fails rather than lose
// one. The *protected* steps are the pinned ones and the other side, for as long as a save is
// trying to keep that.

import ./saves { Marks }
import ./tree { StepId, Tree }

pub spec fn pins(current: StepId, bookmarks: [StepId], id: StepId) -> Bool {
  id == current or bookmarks.has(id)
}

pub spec fn protects(marks: Marks, other_side: StepId?, id: StepId) -> Bool {
  pins(marks.current, marks.bookmarks, id) or id == other_side
}

pub fn pinned_ids(current: StepId, bookmarks: [StepId]) -> List<StepId> {
  claim every id: StepId { result.has(id) == pins(current, bookmarks, id) }

  bookmarks + [current]
}

// Says of each step whether it's protected.
pub fn protected_steps(tree: Tree, marks: Marks, other_side: StepId?) -> List<Bool> {
  claim result == tree.steps.map(step => protects(marks, other_side, step.id))

  var ids = pinned_ids(marks.current, marks.bookmarks)
  if other_side is some(id) { ids.push(id) }

  var is_protected = List.filled(tree.steps.size, false)
  for at, id in ids {
    invariant every index, step in tree.steps { is_protected[index] == ids[..at].has(step.id) }

    if tree.find(id) is some(index) { is_protected[index] = true }
  }

  is_protected
}

// Adds the protected steps' forks to them. A fork is the nearest common ancestor of two of them, so
// it has two children that lead to one.
pub fn with_forks(tree: Tree, is_protected: [Bool]) -> List<Bool> {
  claim result.size == is_protected.size
  claim every index in 0..result.size {
    if is_protected[index] { result[index] }
  }

  var is_marked = copy is_protected, leads_to_one = copy is_protected
  for index, step in reverse tree.steps {
    if leads_to_one[index] and step.parent is some(parent) {
      if leads_to_one[parent] { is_marked[parent] = true }
      leads_to_one[parent] = true
    }
  }

  is_marked
}
