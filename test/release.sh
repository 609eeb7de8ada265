#!/bin/sh
# Releases plugins that use this package as README.md says, each from a project of its own. Such a
# release proves some of the package's claims afresh, and assumes less than a proof here does.
set -eu

package=$PWD
work=$(mktemp -d)
trap 'rm -rf "$work"' EXIT

# Makes a project that has the package, and goes there.
new_plugin() {
  cd "$work"
  stet new "$1" tool empty > /dev/null
  cd "$1"
  stet add "$package" audio/undohistory > /dev/null
  echo '  may use Random' >> package.stet
}

# Prints the example in README.md that has this text in it.
example() {
  awk -v text="$1" '
    /^```/ { if (index(code, text)) printf "%s", code; code = ""; inside = /stet/; next }
    inside { code = code $0 "\n" }
  ' "$package/README.md"
}

# Runs the released program, which has to print just these lines.
prints() {
  out/main > printed
  printf '%s\n' "$@" | diff - printed
}

new_plugin first
example 'disk.cut_power()' > src/main.stet
stet release
prints 100 0

new_plugin update
example 'fn add_mix' > src/main.stet
stet release
prints 'from 0, 1 left out' '[50, 20, 5, 100]' '[50, 10, 0, 100]' \
  'the undo history is for layout 1 of the parameters'

new_plugin real_folder
sed 's|^import undohistory|import audio/undohistory|' "$package/demo/real_file.stet" \
  > src/real_file.stet
cat > src/main.stet <<'END'
import audio/undohistory { History }
import audio/undohistory/storage { Storage }
import ./real_file { RealFile }

fn main() {
  with Storage = RealFile.open("sounds") {
    var history = History.open([0, 0, 0, 0], 1 << 20)
    history.set(0, [history.parameters[0] + 1])
    history.save()
    Console.print("{history.parameters[0]}")
  }
}
END
stet needs --fix
stet release
prints 1
prints 2
