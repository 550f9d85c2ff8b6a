#!/bin/sh
# Runs the commands in README.md's first example, and compares what they print with what it shows.
set -eu

readme=$(dirname "$0")/../README.md

# Prints the lines of the code blocks that are marked with this language.
blocks() {
  awk -v opening="\`\`\`$1" '/^```/ { is_inside = ($0 == opening); next } is_inside' "$readme"
}

mkdir out
ln -s "$PROGRAM" out/confcal
blocks sh > example.sh
blocks text > shown
[ -s shown ]
sh -e example.sh > printed 2>&1

# A line with no notes ends in a tab, which the page leaves out.
sed 's/[[:space:]]*$//' printed | diff shown -
