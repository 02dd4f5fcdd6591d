#!/bin/sh
# Adds the package to a new program outside the project, by README.md's command. It then runs
# README.md's examples there, and every_call.stet. The other tests are inside the project, where
# code may do what a package can't.
set -eu

package=$PWD
readme=$package/README.md
every_call=$package/test/every_call.stet
scratch=$(mktemp -d)
trap 'rm -rf "$scratch"' EXIT

fail() {
  echo "$1" >&2
  exit 1
}

# Prints README.md's Stet example with this number.
example() {
  awk -v wanted="$1" '/^```/ { is_in = /^```stet/ && ++count == wanted; next } is_in' "$readme"
}

# Builds and runs src/main.stet, which has to print just what's on standard input.
prints() {
  cat > "$scratch/expected"
  stet build --quiet -o tmp/main || fail "$1 doesn't build"
  tmp/main > "$scratch/printed" || fail "$1 fails"
  diff -u "$scratch/expected" "$scratch/printed" || fail "$1 prints something else"
}

# The compiler lists what's public, so a new type or call can't be left out of every_call.stet.
stet doc spoken.stet --quiet > "$scratch/interface"
word='[[:alnum:]_]+'
public=$(sed -nE "s/^pub (type|data|const|fn) ($word\.)?($word).*/\3/p" "$scratch/interface")
[ -n "$public" ] || fail "stet doc lists no public names"
for public_name in $public; do
  grep -qE "\.$public_name\b" "$every_call" || fail "every_call.stet doesn't use $public_name"
done

stet new "$scratch/program" tool empty > /dev/null
cd "$scratch/program"

name=$(sed -n 's|.*`stet add PATH/TO/THIS/FOLDER \([^`]*\)`.*|\1|p' "$readme")
[ -n "$name" ] || fail "README.md no longer gives the command that this script runs"
report=$(stet add "$package" "$name" 2>&1) || fail "adding the package exits with $?: $report"
case $report in *error:*) fail "adding the package reports an error: $report" ;; esac

example 1 > src/main.stet
prints "README.md's first example" <<'END'
3500 fraction
one hundred = 100
two hundred = 200
two thirds = 2/3
1984
007
250000
minus two hundred five
two thousand and five
205 people
END

{
  printf 'import %s\n\nfn main() {\n' "$name"
  example 2 | sed 's/^./  &/'
  echo '}'
} > src/main.stet
prints "README.md's example of rewriting" <<'END'
No one saw 205 guests, minus 12.
No one saw two hundred and five guests, minus 12.
2 1/2 cups
END

[ -z "$(example 3)" ] || fail "README.md has an example that this script doesn't run"

sed "s|^import spoken\$|import $name|" "$every_call" > src/main.stet
prints every_call.stet < /dev/null
