#!/bin/sh
# Adds the package to an empty project, and runs and proves the README's example there. An importer
# has to prove the package's `proved require` lines again, without proofs/found, so a proof that only
# just passes here could stop their release. Run this from the top after changing a proof.
set -eu

package=$PWD
folder=$(mktemp -d)
trap 'rm -rf "$folder"' EXIT
cd "$folder"

stet new . tool empty > /dev/null
stet add "$package" ui/touchaudit
rm -f src/main.tests
sed -n '/^```stet$/,/^```$/p' "$package/README.md" | sed '/^```/d' > src/main.stet
printed=$(stet run)
[ -n "$printed" ] && grep -qxF "    $printed" "$package/README.md"
stet prove --fresh

cat > src/main.stet <<'PROGRAM'
import ui/touchaudit { Rect }

fn main() { Console.print("{touchaudit.close_pairs([Rect(0, 0, 1, 1), Rect(2, 0, 1, 1)], 4).size}") }
PROGRAM
stet prove --fresh
stet prove deps --fresh
