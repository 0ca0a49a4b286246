#!/bin/sh
# Releases programs from a fresh project, as a user of the package would: each of README.md's
# examples, and one that makes every call with types that the package's own proofs never see.
set -eu

package=$PWD
scratch=$(mktemp -d)
trap 'rm -rf "$scratch"' EXIT
cd "$scratch"

awk '/^```/ { file = ($0 == "```stet") ? "example" ++count ".stet" : ""; next }
  file { print > file }' "$package/README.md"

cat > example_of_all_calls.stet <<'END'
import local/improvise { Improviser, Preferences }

unique type Clip { name: Text }
type Mood = calm | alert

fn main() {
  var player = Improviser<Frozen<Clip>, (Int, Text), Mood>.new(Preferences { min_context: 1 })
  for at in 0..9 { player.learn(Frozen.of(Clip { name: "clip {at}" }), (at % 3, "low"), :calm) }
  player.ban(0, 2)
  player.unban(1, 2)
  var steps = player.quote(1, 3) else []
  player.restart()
  steps += player.plan(1, [:calm, none], ending: (2, "low")) else []
  if player.next(2, guide: :alert) is some(step) { steps.push(step) }
  for step in steps { Console.print("{step.item.name}, {player.is_banned(step.position)}") }
}
END

stet new app tool empty
cd app
stet add "$package" local/improvise

for program in ../example*.stet; do
  cp "$program" src/main.stet
  stet release
  stet build
  out/main > released.txt
  tmp/main > built.txt
  test -s built.txt
  cmp built.txt released.txt
done
