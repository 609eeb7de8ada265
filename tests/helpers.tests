// What tests on several subjects share.

import undohistory { StepId }

// Lists the ids from `first` to `last`, including both.
pub fn ids(first: Int, last: Int) -> List<StepId> {
  List.filled_by(last - first + 1, i => StepId(first + i))
}
