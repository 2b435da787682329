#!/bin/sh
# Adds the package to an empty project, runs the README's example there, and proves programs that
# call it. An importer has to prove the package's `proved require` lines again, without proofs/found,
# so a proof that only just passes here could stop their release. Run this from the top after
# changing a proof or the example.
set -eu

package=$PWD
folder=$(mktemp -d)
trap 'rm -rf "$folder"' EXIT
cd "$folder"

stet new . tool empty > /dev/null
stet add "$package" ui/touchaudit
rm -f src/main.tests
sed -n '/^```stet$/,/^```$/p' "$package/README.md" | sed '/^```/d' > src/transfer.tests
stet test > tested 2>&1 || { cat tested; exit 1; }
grep '2 tests passed' tested

cat > src/main.stet <<'PROGRAM'
import ui/touchaudit { Device, Element, Rect, Screen }

fn main() {
  screen = Screen {
    name: "s",
    device: Device { name: "phone", width: 320, height: 568 },
    elements: [Element { id: "close", role: :control, frame: Rect(0, 0, 16, 16), required: true }],
  }

  for finding in touchaudit.audit([screen]) { Console.print("{finding}") }
}
PROGRAM
stet prove --fresh

cat > src/main.stet <<'PROGRAM'
import ui/touchaudit { Rect }

fn main() { Console.print("{touchaudit.close_pairs([Rect(0, 0, 1, 1), Rect(2, 0, 1, 1)], 4).size}") }
PROGRAM
stet prove --fresh
stet prove deps --fresh
