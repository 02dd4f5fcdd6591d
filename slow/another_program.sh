#!/bin/sh
# Adds the package to a new program outside the project, by README.md's command. It then runs
# README.md's examples there, and every_call.stet. The other tests are inside the project, where
# code may do what a package can't.
set -eu

package=$PWD
scratch=$(mktemp -d)
trap 'rm -rf "$scratch"' EXIT

fail() {
  echo "$1" >&2
  exit 1
}

stet new "$scratch/program" tool empty > /dev/null
cd "$scratch/program"

name=$(sed -n 's|.*`stet add PATH/TO/THIS/FOLDER \([^`]*\)`.*|\1|p' "$package/README.md")
[ -n "$name" ] || fail "README.md no longer gives the command that this script runs"
report=$(stet add "$package" "$name" 2>&1) || fail "adding the package exits with $?: $report"
case $report in *error:*) fail "adding the package reports an error: $report" ;; esac

(cd "$package" && test/readme_examples.sh "$scratch/program")

sed "s|^import spoken\$|import $name|" "$package/test/every_call.stet" > src/main.stet
stet build --quiet -o tmp/main || fail "every_call.stet doesn't build"
printed=$(tmp/main) || fail "every_call.stet fails"
[ -z "$printed" ] || fail "every_call.stet prints something: $printed"
