#!/bin/sh
# Proves each of README.md's examples in a program that must not panic and must terminate, and
# checks that it prints what its comments say.
set -eu

package=$PWD
scratch=$(mktemp -d)
trap 'rm -rf "$scratch"' EXIT

cd "$scratch"
awk '/^```/ { inside = /stet/; count += inside; next } inside { print > ("example" count) }' \
  "$package/README.md"

# As in strict_importer.sh, the program is a project of its own.
stet new planner tool empty
cd planner
stet add "$package" local/time_windows

for example in ../example*; do
  echo "README.md's ${example#../}"
  printf 'must not panic\nmust terminate\n\n' | cat - "$example" > src/main.stet
  stet prove
  stet run src/main.stet > ../printed
  sed -n 's|.*Console\.print(.*)  // ||p' "$example" | diff - ../printed
done
