#!/bin/sh
# Adds the package to a new program, as a user would, and runs all of README.md's examples there.
# Each example is a test, or else a program whose output is in the `text` block after it.
set -eu

package=$PWD
scratch=$(mktemp -d)
trap 'rm -rf "$scratch"' EXIT
cd "$scratch"

# This writes each example to N.stet, and any output to N.text.
awk '
  /^```stet/ { file = ++count ".stet"; next }
  /^```text/ { file = count ".text"; next }
  /^```/ { file = ""; next }
  file { print > file }
' "$package/README.md"

stet new desk tool empty
cd desk
report=$(stet add "$package" local/dwell 2>&1) || { echo "$report"; exit 1; }
if echo "$report" | grep 'unproved'; then exit 1; fi

for example in ../*.stet; do
  if grep -q '^fn main' "$example"; then
    cp "$example" src/main.stet
    stet run > ../printed
    diff "${example%.stet}.text" ../printed
  else
    grep -q '^test ' "$example"
    cp "$example" src/main.tests
    stet test
  fi
done
