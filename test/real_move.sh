#!/bin/sh
# Has harness/mover.stet move a million records to a folder that holds someone else's file, and
# then a store that the first version made.
set -eu

rm -rf tmp/real_move
mkdir -p tmp/real_move/new tmp/real_move/before
stet build harness/mover.stet -o tmp/real_move/mover
cd tmp/real_move
echo "a line of mine" | tee mine >new/20270105.log

./mover fill
./mover move
./mover check
cmp mine new/20270105.log
diff -r before old

rm -rf old new before
mkdir before
cp -R ../../tests/saved old
./mover move
test "$(./mover list)" = "logged 5000
paged 1"
test -z "$(ls new | grep -v '\.flushstore$')"
diff -r before old

cd ..
rm -rf real_move
