#!/bin/sh
# Adds the package to a new program that makes every call, and must neither panic nor loop forever,
# and expects that program to be proved. A program in this folder wouldn't do, since a user's proof
# knows less than the package's own. For one thing, a guard can't rely on a `proved require` there.
set -eu

package=$PWD
scratch=$(mktemp -d)
trap 'rm -rf "$scratch"' EXIT

cd "$scratch"
stet new user tool empty
cd user
stet add "$package" me/thinned

cat > src/main.stet <<'END'
must not panic
must terminate

import me/thinned { Count, History, Layout, PatchyHistory, Spacing }

data Sample { celsius: F64, sensor: Text }

fn use_history<T: Owned + Copy>(spacing: Spacing, item: T) -> Text {
  var history = History<T>.new(spacing, 3)
  history.push(item)
  restored = History<T>.restore(history.layout, history.count, history.slots)
  "{restored.readings().size} {restored.nearest(5).size}"
}

fn use_patchy<T: Owned + Copy>(spacing: Spacing, item: T) -> Text {
  var history = PatchyHistory<T>.new(spacing, 3)
  history.push(item)
  history.miss(Env.args().size)
  history.take_back(Env.args().size / 2)
  restored = PatchyHistory<T>.restore(history.layout, history.count, history.slots)
  carried_on = PatchyHistory<T>.from_history(History<T>.new(spacing, 3))
  "{restored.readings().size} {restored.nearest(5).size} {carried_on.missed().size}"
}

fn use_layout(layout: Layout, count: Count) -> Text {
  slot = layout.slot_for(count / 2) else 0
  position = layout.position_in(slot, count) else 0
  blanked = layout.places_between(position, layout.next_kept(count) else count)
  "{layout.places(count).size} {layout.nearest(position, count).size} {blanked.size}"
}

fn main() {
  for spacing in Spacing.all {
    Console.print(use_history<Text>(spacing, "a"))
    Console.print(use_history<F64>(spacing, 20.5))
    Console.print(use_history(spacing, Sample { celsius: 20.5, sensor: "attic" }))
    Console.print(use_patchy<Text>(spacing, "a"))
    Console.print(use_patchy<F64>(spacing, 20.5))
    Console.print(use_patchy(spacing, Sample { celsius: 20.5, sensor: "attic" }))
    Console.print(use_layout(Layout { spacing, capacity: 5 }, Env.args().size))
  }
}
END

stet prove
