#!/bin/sh
# Has tests/mover.stet move a million records to a folder that holds someone else's file.
set -eu

rm -rf tmp/real_move
mkdir -p tmp/real_move/new tmp/real_move/before
stet build tests/mover.stet -o tmp/real_move/mover
cd tmp/real_move
echo "a line of mine" | tee mine >new/20270105.log

./mover fill
./mover move
./mover check
cmp mine new/20270105.log
diff -r before old

cd ..
rm -rf real_move
