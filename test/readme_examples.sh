#!/bin/sh
# Each of README.md's examples has to run in a new project that has added the package, and print
# what the comments on its Console.print lines say. It runs in the package's folder.
set -eu

package=$PWD
project=$(mktemp -d)
trap 'rm -rf "$project"' EXIT

cd "$project"
stet new . tool empty
stet add "$package" grids/array_slice

mkdir examples
awk '/^```stet$/ { file = "examples/" ++count ".txt"; next }
  /^```$/ { file = "" }
  file { print > file }' "$package/README.md"

for example in examples/*.txt; do
  cp "$example" src/main.stet
  stet run src/main.stet > printed.txt

  # A line that prints twice has "first, and then second".
  awk -F '  // ' '/Console.print/ && NF == 2 { gsub(/, and then /, "\n", $2); print $2 }' "$example" |
    diff - printed.txt
done
