#!/bin/sh
# Tests run vector code a lane at a time. This compares the real instructions with the plain version
# too, both for this processor and without AVX-512.
set -e
out=$(mktemp -d)
trap 'rm -rf "$out"' EXIT
stet build test/full_size.stet -o "$out/native" --quiet
"$out/native"
stet build test/full_size.stet -o "$out/narrow" --quiet --no-avx512
"$out/narrow"
