#!/bin/sh
# Runs the README's example, and compares what it prints with what the README says.
set -e
block() { awk -v fence="\`\`\`$1" '$0 == fence { inside = 1; next } /^```/ { inside = 0 } inside' README.md; }

# Only a file inside the project can import the package by its own name.
mkdir -p tmp
out=$(mktemp -d tmp/readme_XXXXXX)
trap 'rm -rf "$out"' EXIT
block stet | sed 's|^import vote/|import |' > "$out/main.stet"
stet build "$out/main.stet" -o "$out/example" --dev --quiet
"$out/example" > "$out/printed"
block text | diff - "$out/printed"
