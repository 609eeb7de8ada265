// Users swap project folders, so a file may have come from anywhere.

import codec
import undohistory { History }
import undohistory/simulated { SimulatedDisk }
import undohistory/storage { Storage }

// Its next id is 2^56, which is the largest that a file can have.
fn last_id_file() -> List<u8> {
  hex = "554e444f4c4f473100000000150000006b700b42464e1356048080808080808080010100000001000400000000"
  codec.from_hex(hex) else panic("it's hex")
}

test "a history that has run out of ids fails to save, and loses nothing" {
  with Storage = SimulatedDisk.new(last_id_file()) {
    var history = History.open([0; 4], 4096)
    expect history.parameters == [0, 0, 0, 0]
    history.set(0, [1])
    expect history.save() fails _
    expect Storage.contents() == last_id_file() and Storage.bytes_written == 0
    expect history.parameters == [1, 0, 0, 0]
    expect history.undo() and history.parameters == [0, 0, 0, 0]
  }
}
