#!/bin/sh
# Releases each of README.md's examples from a fresh project, as a user of the package would.
set -eu

package=$PWD
scratch=$(mktemp -d)
trap 'rm -rf "$scratch"' EXIT
cd "$scratch"

awk '/^```/ { file = ($0 == "```stet") ? "example" ++count ".stet" : ""; next }
  file { print > file }' "$package/README.md"

stet new app tool empty
cd app
stet add "$package" local/improvise

for program in ../example*.stet; do
  cp "$program" src/main.stet
  stet release
  stet build
  out/main > released.txt
  tmp/main > built.txt
  test -s built.txt
  cmp built.txt released.txt
done
