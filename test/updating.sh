#!/bin/sh
# Updates each program in test/importers to today's package, as its owner would. Its saved/ and
# `printed` were written with the package at af001ca. It has to build, have nothing to accept, and
# print what it did then.
#
# If this fails, you've changed code that importers record, and AGENTS.md says why not to. Recording
# these programs again would only hide that.
set -eu

package=$PWD
projects=$(mktemp -d)
trap 'rm -rf "$projects"' EXIT

# Each saved type's checksum, which covers the code that saves and loads it.
sums() { grep -h -e '^type ' -e '^  sum ' "$1"/*.saved; }

for importer in "$package"/test/importers/*; do
  project=$projects/$(basename "$importer")
  cp -R "$importer" "$project"
  cd "$project"
  stet add "$package" acme/featureflags

  # A build can take minutes to refuse an update. Recording afresh shows what changed at once.
  rm -r saved
  stet accept
  if [ "$(sums saved)" != "$(sums "$importer/saved")" ]; then
    diff "$importer"/saved/*.saved saved/*.saved || true
    echo "$(basename "$importer") would have to accept its saved types again" >&2
    exit 1
  fi

  rm -r saved
  cp -R "$importer/saved" saved
  stet build
  tmp/main > printed
  diff "$importer/printed" printed

  # A change that Stet can prove harmless still stops a release until it's been accepted.
  stet accept
  diff -r "$importer/saved" saved
done
