#!/bin/sh
# Runs README.md's whole example, and checks that it prints what README.md shows.
set -eu

first_block() {
  awk -v opening="\`\`\`$1" '$0 == opening { inside = 1; next } inside && /^```/ { exit } inside' README.md
}

mkdir -p tmp
folder=$(mktemp -d tmp/readme.XXXXXX)
trap 'rm -rf "$folder"' EXIT

# Inside the package, its name has no scope.
first_block stet | sed 's|^import captions/lattice|import lattice|' > "$folder/main.stet"
first_block text > "$folder/shown.txt"
stet run "$folder/main.stet" > "$folder/printed.txt"
diff "$folder/shown.txt" "$folder/printed.txt"
