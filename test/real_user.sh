#!/bin/sh
# Adds the package to a new program, as README.md says to, and runs its example. Then it counts the
# handles that a store needs there. In a program with limits, Stet follows a path a name at a time.
set -eu

package=$PWD
top=$(mktemp -d)
trap 'rm -rf "$top"' EXIT
mkdir -p "$top/flushstore" "$top/user/src"
cp -R ./*.stet engine store "$top/flushstore"

cd "$top/user"
head -n 1 "$package/package.stet" >package.stet
printf '\nlimits src/main.stet\n  may edit data\n' >>package.stet
echo 'fn main() {}' >src/main.stet
stet add ../flushstore me/flushstore
echo '  may use Random, files' >>package.stet

# Prints README.md's first block in this language.
block() { sed -n "/^\`\`\`$1\$/,\$p" "$package/README.md" | sed '1d; /^```$/,$d'; }
block stet >src/main.stet
stet build -o example
block text >expected
./example | diff expected -

sed -i 's/may edit data/may edit ./' package.stet
as_user() { sed 's#^import flushstore#import me/flushstore#' "$package/harness/$1"; }
as_user common.stet >src/common.stet
as_user few_handles.stet >src/main.stet
stet build -o few_handles
./few_handles make seed 20
ln -s data link

# Runs a job on a fresh store at $path, with this many handles besides the three standard streams.
run() {
  rm -rf data
  mkdir -p data/live
  cp seed/* $path
  (ulimit -n $((3 + $2)) && exec ./few_handles $1 $path 20) 2>errors || {
    echo "$1 failed at $path, with $2 handles"
    cat errors
    exit 1
  }
}

for needs in data:3 data/live:4 link:4 link/live:4; do
  path=${needs%:*} handles=${needs#*:}
  run use $handles
  run lack $((handles - 1))
  ./few_handles check $path 20
done
