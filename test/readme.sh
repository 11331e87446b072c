#!/bin/sh
# Checks that the first example in README.md runs as shown, on the built program, $PROGRAM.
set -eu

# Prints the indented block that follows the line with this phrase, without its indentation.
block_after() {
  awk -v phrase="$1" '
    found && /^[^ ]/ { exit }
    found { print substr($0, 5) }
    index($0, phrase) { found = 1; getline }
    END { exit !found }
  ' "$(dirname "$0")/../README.md"
}

block_after 'a file named `procedure.txt`' > procedure.txt
block_after 'a file named `results.txt`' > results.txt
block_after 'The report begins like this' > shown

"$PROGRAM" procedure.txt results.txt > printed 2>&1
head -n "$(grep -c '' shown)" printed | diff shown -
