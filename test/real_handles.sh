#!/bin/sh
# Runs tests/few_handles.stet under the system's own limit on open files. The path `link` is a
# symbolic link to `store`, and takes a handle more to follow.
set -eu

rm -rf tmp/real_handles
mkdir -p tmp/real_handles
stet build tests/few_handles.stet -o tmp/real_handles/few_handles
cd tmp/real_handles
for count in 0 20 300; do ./few_handles make seed$count $count; done
ln -s store link

fail() {
  echo "$1, at a limit of $limit, with $count records at $path"
  cat told errors
  exit 1
}

# Runs a job on a fresh copy of the store that has $count records.
run() {
  rm -rf store new
  cp -R seed$count store
  (ulimit -n $limit && exec ./few_handles $1 $path $count) >told 2>errors || fail "$1 failed"
}

for path in store link; do
  limit=256
  for count in 0 20 300; do run starve; done
done

cd ..
rm -rf real_handles
