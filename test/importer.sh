#!/bin/sh
# Runs the README's example in a program of its own, which has to prove that it can't panic.
set -eu

package=$PWD
program=$(mktemp -d)
trap 'rm -rf "$program"' EXIT

# Prints the README's nth block of code.
block() { awk -v n="$1" '/^```/ { fences++; next } fences == 2 * n - 1' "$package/README.md"; }

cd "$program"
stet new . tool empty
stet add "$package" acme/periods
rm -f src/*.tests
{ printf 'must not panic\n\n'; block 1; } > src/main.stet

stet prove
block 2 > expected.txt
stet run src/main.stet | diff expected.txt -
