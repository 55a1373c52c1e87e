#!/bin/sh
# Updates the program in test/importers/checkout to today's package, as its owner would. Its saved/
# and `printed` were written with the package at af001ca. It has to build with nothing to accept,
# and print what it did then.
set -eu

package=$PWD
importer=$package/test/importers/checkout
project=$(mktemp -d)
trap 'rm -rf "$project"' EXIT

cp -R "$importer/." "$project"
cd "$project"
stet add "$package" acme/featureflags
stet build
tmp/main | diff "$importer/printed" -
diff -r "$importer/saved" saved
