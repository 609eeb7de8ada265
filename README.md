# undohistory

A branching undo history for audio plugins, kept in a file of bounded size.
