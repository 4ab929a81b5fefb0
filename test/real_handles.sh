#!/bin/sh
# Runs harness/few_handles.stet under the system's own limit on open files. The path `link` is a
# symbolic link to `store`, and takes a handle more to follow.
set -eu

rm -rf tmp/real_handles
mkdir -p tmp/real_handles
stet build harness/few_handles.stet -o tmp/real_handles/few_handles
cd tmp/real_handles
for count in 0 20 300; do ./few_handles make seed$count $count; done
ln -s store link

fail() {
  echo "$1, at a limit of $limit, with $count records at $path"
  cat told errors
  exit 1
}

# Runs a job on a fresh copy of the store that has $count records.
run() {
  rm -rf store new away
  cp -R seed$count store
  (ulimit -n $limit && exec ./few_handles $1 $path $count) >told 2>errors || fail "$1 failed"
}

for path in store link; do
  for limit in $(seq 16 140); do
    for count in 20 300; do run use; done
  done

  for limit in 16 256; do
    for count in 0 20 300; do run starve; done
  done

  count=300
  for limit in $(seq 16 140) 256; do
    run salvage
    if grep -q "no longer leads" told; then fail "it said that a folder had moved"; fi
    if grep -qx moved told; then kept=new; else kept=store; fi
    ./few_handles check $kept $count 2>errors || fail "$kept lacks records"
  done

  [ $kept = new ] || fail "the move failed"

  for limit in 16 64; do
    cp -R seed20 other
    run swap
    diff -r seed20 other >errors || fail "the other store was changed"
    rm -r other
  done

  limit=256 count=20
  run rename
done

cd ..
rm -rf real_handles
