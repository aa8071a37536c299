#!/bin/sh
# Adds the package to a new program that must not panic, and expects that program to be proved. A
# program in this folder wouldn't do, since less is known in a user's proof than in the package's.
set -eu

package=$PWD
scratch=$(mktemp -d)
trap 'rm -rf "$scratch"' EXIT

cd "$scratch"
stet new user tool empty
cd user
stet add "$package" me/thinned

cat > src/main.stet <<'END'
must not panic

import me/thinned { History }

fn main() {
  var history = History<Text>.new(:even, 3)
  history.push("a")
  Console.print("{history.readings().size}")
}
END

stet prove
