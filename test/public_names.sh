#!/bin/sh
# The compiler lists what's public, so a new type or call can't be left out of every_call.stet.
set -eu

fail() {
  echo "$1" >&2
  exit 1
}

interface=$(stet doc spoken.stet --quiet)
word='[[:alnum:]_]+'
public=$(echo "$interface" | sed -nE "s/^pub (type|data|const|fn) ($word\.)?($word).*/\3/p")
[ -n "$public" ] || fail "stet doc lists no public names"
for name in $public; do
  grep -qE "\.$name\b" test/every_call.stet || fail "every_call.stet doesn't use $name"
done
