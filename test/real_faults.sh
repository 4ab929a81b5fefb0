#!/bin/sh
# Runs harness/workload.stet on real files, and has strace fail each of its disk calls in turn.
# The call is skipped and nothing is dropped from the cache, so lost data is left to the fake disks.
set -eu

if ! strace -o /dev/null -e inject=fsync:error=EIO true 2>/dev/null; then
  echo "strace is missing, or can't make calls fail" >"$SKIP_FILE"
  exit 0
fi

rm -rf tmp/real_faults
mkdir -p tmp/real_faults
stet build harness/workload.stet -o tmp/real_faults/workload
cd tmp/real_faults
./workload seed old >seed.told

fail() {
  echo "with $fault $also: $1"
  cat told errors
  exit 1
}

# Succeeds if a file was written or flushed after a write or a flush of it had failed.
has_retried() {
  awk -F '[<>]' '
    /^(pwrite64|fdatasync)/ { if ($2 in failed) retried = 1; if (/INJECTED/) failed[$2] = 1 }
    END { exit !retried }' trace
}

# Runs on a copy of the seed with the calls in $fault failing, and checks it after a restart.
# $also may hold more options for strace.
also=
run() {
  rm -rf store
  cp -R seed store
  strace -y -s 0 -o trace -e "inject=$fault" $also ./workload store new >told 2>errors ||
    fail "it failed"
  if [ -s errors ]; then fail "it wrote to standard error"; fi
  if has_retried; then fail "a file that had failed was tried again"; fi
  cat seed.told told | ./workload store check 2>errors || fail "it was told something false"
}

# Fails the first call of a kind, then the second, and so on until the run makes no more. A third
# argument of + fails all the later ones too.
fail_each() {
  : >all.told
  nth=1
  while :; do
    fault="$1:error=$2:when=$nth${3-}"
    run
    grep -q "^$1(.*INJECTED" trace || break
    cat told >>all.told
    nth=$((nth + 1))
  done

  if [ $nth -eq 1 ]; then fail "no call was made to fail"; fi
}

# One I/O error in writing is always worked around.
for call in pwrite64 fdatasync fsync; do
  fail_each $call EIO
  [ "$(grep -c committed all.told)" -eq $((5 * (nth - 1))) ] || fail "a commit didn't get through"
done

for call in pwrite64 fdatasync fsync; do
  fail_each $call ENOSPC
  for error in EIO ENOSPC EROFS; do fail_each $call $error +; done
done

# A flush that goes on failing has to reach all three outcomes, whether or not its bytes can be cut
# from the file.
for also in "-e inject=ftruncate:error=EIO" ""; do
  fail_each fdatasync EIO +
  for outcome in committed failed unknown; do
    grep -q $outcome all.told || fail "no commit was $outcome"
  done
done

for call in openat2 pread64 getdents64 ftruncate unlinkat; do fail_each $call EIO; done

cd ..
rm -rf real_faults
