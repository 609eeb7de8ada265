// What tests on several subjects share.

import undohistory { StepId }

// Lists the ids from `first` to `last`, including both.
pub fn ids(first: Int, last: Int) -> List<StepId> {
  List.filled_by(last - first + 1, i => StepId(first + i))
}

// Users have files like this one, so a change to the format has to go on reading it.
pub const version1: [u8] = embed "version1.undo"
