#!/bin/sh
# Counts the handles that a store needs at each kind of path. It builds harness/few_handles.stet as
# a program that has limits, as a user's does, since Stet then follows a path one name at a time.
set -eu

package=$PWD
top=$(mktemp -d)
trap 'rm -rf "$top"' EXIT
mkdir "$top/src"
cp -R ./*.stet engine store "$top/src"

cd "$top"
mv src/package.stet .
printf '\nlimits src/main.stet\n  may edit .\n' >>package.stet
local_imports='s#^import flushstore/#import ./#; s#^import flushstore#import ./flushstore#'
sed "$local_imports" "$package/harness/common.stet" >src/common.stet
sed "$local_imports" "$package/harness/few_handles.stet" >src/main.stet
stet build -o few_handles
./few_handles make seed 20
ln -s data link

# Runs a job on a fresh store at $path, with this many handles besides the three standard streams.
run() {
  rm -rf data
  mkdir -p data/live
  cp seed/* $path
  (ulimit -n $((3 + $2)) && exec ./few_handles $1 $path 20) 2>errors || {
    echo "$1 failed at $path, with $2 handles"
    cat errors
    exit 1
  }
}

for needs in data:3 data/live:4 link:4 link/live:4; do
  path=${needs%:*} handles=${needs#*:}
  run use $handles
  run lack $((handles - 1))
  ./few_handles check $path 20
done
