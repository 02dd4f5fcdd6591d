#!/bin/sh
# Runs README.md's examples, and checks what they print. They run inside the project, unless the
# argument is the folder of a program that has added the package.
set -eu

readme=$PWD/README.md
mkdir -p tmp
scratch=$(mktemp -d "$PWD/tmp/readme_XXXXXX")
trap 'rm -rf "$scratch"' EXIT

if [ $# -eq 0 ]; then
  name=spoken
  main=$scratch/example.stet
else
  cd "$1"
  name=local/spoken
  main=src/main.stet
fi

fail() {
  echo "$1" >&2
  exit 1
}

# Prints README.md's Stet example with this number.
example() {
  awk -v wanted="$1" '/^```/ { is_in = /^```stet/ && ++count == wanted; next } is_in' "$readme"
}

# Builds and runs the main file, which has to print just what's on standard input.
prints() {
  cat > "$scratch/expected"
  stet build "$main" --dev --quiet -o "$scratch/example" || fail "$1 doesn't build"
  "$scratch/example" > "$scratch/printed" || fail "$1 fails"
  diff -u "$scratch/expected" "$scratch/printed" || fail "$1 prints something else"
}

example 1 | sed "s|^import local/spoken|import $name|" > "$main"
prints "README.md's first example" <<'END'
3500 fraction
one hundred = 100
two hundred = 200
two thirds = 2/3
1984
007
250000
minus two hundred five
two thousand and five
205 people
END

{
  printf 'import %s\n\nfn main() {\n' "$name"
  example 2 | sed 's/^./  &/'
  echo '}'
} > "$main"
prints "README.md's example of rewriting" <<'END'
No one saw 205 guests, minus 12.
No one saw two hundred and five guests, minus 12.
2 1/2 cups
END

[ -z "$(example 3)" ] || fail "README.md has an example that this script doesn't run"
