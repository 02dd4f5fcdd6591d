#!/bin/sh
# An import that starts with / compiles here, but not in a program that adds the package.
# slow/another_program.sh tries such a program, and this is a quick check for that one fault.
set -eu

awk '/^import \// { print FILENAME ": use ./ or ../ in " $0; found = 1 } END { exit found }' \
  ./*.stet src/*.stet src/*/*.stet
