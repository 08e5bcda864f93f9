#!/bin/sh
# Adds the package to a new program, as a user would, and runs README.md's examples there.
set -eu

package=$PWD
program=$(mktemp -d)
trap 'rm -rf "$program"' EXIT
cd "$program"

stet new . tool empty
report=$(stet add "$package" local/dwell 2>&1) || { echo "$report"; exit 1; }
if echo "$report" | grep 'unproved'; then exit 1; fi

for example in 1 2 3 4; do
  awk -v wanted=$example '/^```/ { inside = /stet/ && ++seen == wanted; next } inside' \
    "$package/README.md" > src/main.tests
  grep -q '^test ' src/main.tests
  stet test
done
