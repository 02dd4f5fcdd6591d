#!/bin/sh
# Runs README.md's examples, and checks that they print what it shows. They run inside the project,
# unless the argument is the folder of a program that has added the package.
set -eu

readme=$PWD/README.md
mkdir -p tmp
scratch=$(mktemp -d "$PWD/tmp/readme_XXXXXX")
trap 'rm -rf "$scratch"' EXIT

if [ $# -eq 0 ]; then
  name=spoken
  main=$scratch/example.stet
else
  cd "$1"
  name=local/spoken
  main=src/main.stet
fi

fail() {
  echo "$1" >&2
  exit 1
}

# Prints one of README.md's fenced blocks, given its language and its number among those.
block() {
  awk -v fence="\`\`\`$1" -v wanted="$2" \
    '/^```/ { is_in = $0 == fence && ++count == wanted; next } is_in' "$readme"
}

# Each Stet example is followed by the text that it prints.
count=$(grep -c '^```stet$' "$readme") || fail "README.md has no examples"
for at in $(seq "$count"); do
  example="README.md's example $at"
  block stet "$at" | sed "s|^import local/spoken|import $name|" > "$main"
  stet build "$main" --dev --quiet -o "$scratch/example" || fail "$example doesn't build"
  "$scratch/example" > "$scratch/printed" || fail "$example fails"
  block text "$at" | diff -u - "$scratch/printed" || fail "$example prints something else"
done

# The demo is only in the project.
[ $# -eq 0 ] || exit 0
stet build demo/main.stet --dev --quiet -o "$scratch/tmp/demo" || fail "the demo doesn't build"
cd "$scratch"
block console 1 > shown
grep '^\$ ' shown > commands || fail "README.md has no commands for the demo"
while read -r line; do
  printf '%s\n' "$line"
  sh -c "${line#\$ }" || fail "this fails: $line"
done < commands > printed
diff -u shown printed || fail "the demo prints something else"
