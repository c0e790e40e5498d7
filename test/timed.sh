#!/bin/sh
# Builds and runs the programs in test/timed/. Their time limits are for optimized code, and a .stet
# file that's directly in test/ is run without optimizing.
set -e
built=$(mktemp -d)
trap 'rm -rf "$built"' EXIT
for source in test/timed/*.stet; do
  stet build "$source" -o "$built/timed"
  "$built/timed"
done
