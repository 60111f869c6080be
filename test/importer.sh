#!/bin/sh
# A program that imports this package proves its `proved require` clauses again, from just the code
# that it uses, and that can fail where the package's own proof passes. This tries each of README's
# examples.
#
# It takes about a minute with an empty cache, and seconds otherwise. The owner has asked for it to
# run with the other tests.
set -eu

package=$PWD
project=$(mktemp -d)
trap 'rm -rf "$project"' EXIT
cd "$project"

stet new . tool empty
stet add "$package" local/padic
rm -f src/main.tests

mkdir examples
awk '
  /^```$/ { file = "" }
  file { print > file }
  /^```stet$/ { file = "examples/" ++count ".txt" }
' "$package/README.md"

for example in examples/*.txt; do
  cp "$example" src/main.stet
  stet prove --thorough

  # Each line that prints ends in a comment with what it should print.
  sed -n 's|.*Console.print.*  // ||p' src/main.stet > expected.txt
  stet run src/main.stet > printed.txt
  diff expected.txt printed.txt
done
