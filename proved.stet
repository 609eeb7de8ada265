// Rules about several calls.

import ./undohistory { History }

// Switching twice in a row brings back exactly the sound that I had, even in the middle of a drag.
pub fn switching_twice_brings_the_sound_back(take history: History) -> Bool {
  claim result

  sound = copy history.parameters
  history.switch()
  history.switch()
  history.parameters == sound
}
