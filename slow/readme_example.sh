#!/bin/sh
# Adds the package to a new program, as README.md says to, and runs the example there. Run it from
# the package's folder. The first `stet add` on a machine takes over a minute.
set -eu

package=$PWD
top=$(mktemp -d)
trap 'rm -rf "$top"' EXIT
cd "$top"
mkdir src
head -n 1 "$package/package.stet" >package.stet
printf '\nlimits src/main.stet\n  may edit data\n' >>package.stet
echo 'fn main() {}' >src/main.stet
stet add "$package" me/flushstore
echo '  may use Random, files' >>package.stet

# Prints README.md's first block in this language.
block() { sed -n "/^\`\`\`$1\$/,\$p" "$package/README.md" | sed '1d; /^```$/,$d'; }

block stet >src/main.stet
block text >expected
stet build -o example
./example | diff expected -
