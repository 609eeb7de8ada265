#!/bin/sh
# Releases plugins that use this package as README.md says, each from a project of its own. Such a
# release proves some of the package's claims afresh, and assumes less than a proof here does.
set -eu

package=$PWD
work=$(mktemp -d)
trap 'rm -rf "$work"' EXIT

# Makes a project that has the package, and goes there.
new_plugin() {
  cd "$work"
  stet new "$1" tool empty > /dev/null
  cd "$1"
  stet add "$package" audio/undohistory > /dev/null
  echo '  may use Random' >> package.stet
}

# Prints the example in README.md that has this text in it.
example() {
  awk -v text="$1" '
    /^```/ { if (index(code, text)) printf "%s", code; code = ""; inside = /stet/; next }
    inside { code = code $0 "\n" }
  ' "$package/README.md"
}

# Runs the released program, which has to print just these lines.
prints() {
  out/main > printed
  printf '%s\n' "$@" | diff - printed
}

new_plugin simulated
cat > src/main.stet <<'END'
import audio/undohistory { History }
import audio/undohistory/simulated { SimulatedDisk }
import audio/undohistory/storage { Storage }

fn main() {
  var disk = SimulatedDisk.new()
  with Storage = edit disk {
    var history = History.open([0, 0, 0, 0], 1 << 20)
    for value in 1..=100 { history.drag(2, [u8(value)]) }
    history.end_drag()
    history.save()
  }

  disk.cut_power()
  with Storage = edit disk {
    var history = History.open([0, 0, 0, 0], 1 << 20)
    Console.print("{history.parameters[2]}")  // 100
    history.undo()
    Console.print("{history.parameters[2]}")  // 0
  }
}
END
stet release
prints 100 0

new_plugin update
example 'fn add_mix' > src/main.stet
stet release
prints 'from 0, 1 left out' '[50, 20, 5, 100]' '[50, 10, 0, 100]' \
  'the undo history is for layout 1 of the parameters'

new_plugin real_folder
sed 's|^import undohistory|import audio/undohistory|' "$package/demo/real_file.stet" \
  > src/real_file.stet
example 'fn edit_and_save' > src/main.stet
stet needs --fix
stet release
prints 100 10
prints 100 10

# This one reads what an earlier run saved.
rm -r sounds
cat > src/main.stet <<'END'
import audio/undohistory { History }
import audio/undohistory/storage { Storage }
import ./real_file { RealFile }

fn main() {
  with Storage = RealFile.open("sounds") {
    var history = History.open([0, 0, 0, 0], 1 << 20)
    history.set(0, [history.parameters[0] + 1])
    history.save()
    Console.print("{history.parameters[0]}")
  }
}
END
stet release
prints 1
prints 2

# A release only proves what its program reaches, so this one makes every call, and has claims of
# its own about them.
new_plugin every_call
cat > src/plugin.stet <<'END'
import audio/undohistory { Conversion, History }
import audio/undohistory/simulated { SimulatedDisk }
import audio/undohistory/storage { Storage }

fn widen(block: [u8]) -> List<u8>? { block + [9] }

fn compare(edit history: History) {
  history.bookmark(history.current)
  history.drag(0, [2])
  history.end_drag()
  history.undo()
  history.redo()
  history.jump(history.steps()[0])
  history.switch()
  history.remove_bookmark(history.bookmarks[0])
}

fn set_and_save(edit history: History, value: u8) {
  claim if succeeds { history.parameters.first() == value }

  history.set(0, [value])
  history.save()
}

fn reopen() -> History {
  claim if succeeds { result.parameters.size == 2 and result.other_side is none }

  conversions = [Conversion { from: 0, size: 1, convert: widen }]
  History.open([0, 0], 4096, 1, conversions) catch _ {
    History.salvage([0, 0], 4096, 1, conversions)
  }
}

export fn session() waits -> Text {
  var disk = SimulatedDisk.new(), history = History.start_over([0], 4096)
  {
    compare(edit history)
    with Storage = edit disk { set_and_save(edit history, 3) }
    disk.schedule(:crash, 0)
    disk.restart()
    disk.cut_power()
    reopened = with Storage = SimulatedDisk.new(disk.contents()) { reopen() }
    before = reopened.parameters_at(reopened.parent(reopened.current) else reopened.current)
    "{before[0]} {reopened.parameters[0]} {reopened.parameters[1]}"
  } catch e { "{e}" }
}
END
printf 'import ./plugin\n\nfn main() { Console.print(plugin.session()) }\n' > src/main.stet
for call in $(sed -En 's/^pub fn (History|SimulatedDisk)\.([a-z_]+).*/\2/p' "$package"/*.stet); do
  grep -qF ".$call(" src/plugin.stet || { echo "this plugin should call $call too"; exit 1; }
done

stet release
prints '2 3 9'
stet release src/plugin.stet --lib c -o dist
