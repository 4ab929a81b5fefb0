#!/bin/sh
# Salvages a store of 299 page files, while strace has some opens in a row fail as they do when a
# process has too many files open. They start at each open of the move in turn.
set -eu

if ! strace -o /dev/null -e inject=fsync:error=EIO true 2>/dev/null; then
  echo "strace is missing, or can't make calls fail" >"$SKIP_FILE"
  exit 0
fi

rm -rf tmp/real_refused_opens
mkdir -p tmp/real_refused_opens
stet build harness/few_handles.stet -o tmp/real_refused_opens/few_handles
cd tmp/real_refused_opens
./few_handles make large 300

fail() {
  echo "with opens $refused refused: $1"
  cat told errors
  exit 1
}

# Its arguments are more options for strace.
salvage() {
  rm -rf store new
  cp -R large store
  strace -f --seccomp-bpf -e trace=openat2 -o trace "$@" ./few_handles salvage store 300 \
    >told 2>errors || fail "it failed"
  if grep -qx moved told; then kept=new; else kept=store; fi
  ./few_handles check $kept 300 2>errors || fail "$kept lacks records"
}

refused=none
salvage
grep -qx moved told || fail "it didn't move"
for nth in $(seq "$(grep -n -m 1 '"new"' trace | cut -d : -f 1)" "$(grep -c openat2 trace)"); do
  for count in 3 6; do
    refused="$nth..$((nth + count - 1))"
    salvage -e "inject=openat2:error=EMFILE:when=$refused"
    grep -q INJECTED trace || fail "no open was made to fail"
  done
done

cd ..
rm -rf real_refused_opens
