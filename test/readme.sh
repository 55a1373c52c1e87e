#!/bin/sh
# Runs each program in README.md from a project that has added the package, as a newcomer would, and
# compares what it prints with the output that's shown below it.
set -eu

package=$PWD
project=$(mktemp -d)
trap 'rm -rf "$project"' EXIT
cd "$project"

awk '
  /^```$/     { file = "" }
  file        { print >> file }
  /^```stet$/ { file = ++count ".program" }
  /^```text$/ { file = count ".shown" }
' "$package/README.md"

mkdir src
head -n 1 "$package/package.stet" > package.stet
stet add "$package" acme/featureflags

for program in *.program; do
  cp "$program" src/main.stet
  stet run > printed
  diff "${program%.program}.shown" printed
done
