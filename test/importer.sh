#!/bin/sh
# Releases a program that imports the package, with a type of key that proved.stet doesn't have.
# Its release should prove nothing. A `must` line here, or a `proved require` on a `pub` function,
# would have each importer prove our claims again, which takes minutes and fails for some keys.
set -eu

package=$PWD
program=$(mktemp -d)
trap 'rm -rf "$program"' EXIT
cd "$program"

stet new . tool empty
stet add "$package" shapes/simplextree
cat > src/main.stet <<'END'
import shapes/simplextree { SimplexTree }

fn main() {
  var tree = SimplexTree<(Char, Bool), Text>.new(3)
  tree.insert([('a', true), ('b', false)], 1.0)
  tree.set_value([('a', true)], "moved")
  Console.print("{tree.correct_level([('a', true)], 0.5)}")
  _ = tree.merge(('a', true), into: ('b', false))
  Console.print("{tree.maximal().size} {tree.value([('b', false)]) else "lost"}")
  Console.print("{tree.features(2, 0.0).size} {tree.count_features(2, 1.0)}")
}
END

stet release > release.log 2>&1 || { cat release.log; exit 1; }
if grep '^Proved' release.log; then
  echo "the importer had to prove the package's claims"
  exit 1
fi

[ "$(out/main)" = "1
1 moved
1 [1]" ]
