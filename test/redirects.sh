#!/bin/sh
# A run mustn't spoil a file that the shell opened, which a simulated machine can't show.
set -e

refused() {
  status=0
  "$PROGRAM" "$@" 2> errors || status=$?
  test $status = 2
  grep -q 'needs a file of its own' errors
}

echo '⿰木木' | "$PROGRAM" encode > book
cp book original
refused convert --list book < book
cmp book original
refused convert book --list converted > converted
refused convert book --list errors
refused convert book --list list 1<> book
refused decode book >> book
cmp book original

: > list
"$PROGRAM" convert --list list < book > converted
rm list
cat book | "$PROGRAM" convert --list list | cmp - converted
grep -q '⿰木木' list
"$PROGRAM" convert book --list /dev/null > /dev/null

# --new can't be the list under another name, even before either exists.
mkdir folder
ln -s folder same_folder
ln -s ../unsaved folder/link
ln -s folder/link chain
refused convert book --list folder/unsaved --new same_folder/unsaved
refused convert book --list unsaved --new chain
refused convert book --list chain --new unsaved
test ! -e unsaved
test ! -e folder/unsaved
"$PROGRAM" convert book --list /dev/null --new /dev/null > /dev/null
rm list
"$PROGRAM" convert book --list list --new chain > /dev/null
cmp list unsaved

# An input may be a pipe that has a name, as it is after <(...).
rm list
cat book | "$PROGRAM" convert /dev/fd/3 --list list --new new 3<&0 < /dev/null | cmp - converted
