#!/bin/sh
# Runs the built program, $PROGRAM, while a large store's till is selling. It runs in an empty
# folder.
set -eu

store=fleet/stores/a
mkdir -p $store/receipts 1
printf 'store,till,covers\na,X,\n' > fleet/stores.csv
echo 1 > 1/till
echo 0 > $store/till
touch $store/sales
(cd $store && seq -f receipts/%g 20000 | xargs touch)

# Sells until the run has ended, holding no file open, and checks that the store was left alone.
expect_blocked() {
  line=$1
  shift
  rm -f code
  till=$(cat $store/till)
  (code=0; "$PROGRAM" "$@" --check true > out 2>&1 || code=$?; echo $code > code) &
  until [ -e code ]; do
    echo "sale $(wc -l < all)" | tee -a all >> $store/sales
    cat $store/till >> seen
    sleep 0.05
  done
  wait

  test "$(cat code)" = 1
  grep -qxF "  $line: $store/sales: it has changed since it was read" out
  test "$(sort -u seen)" = "$till"
  cmp all $store/sales
  test ! -e fleet/.waves/stores/a/rescued
  rm seen
}

touch all
expect_blocked "a was left as it was" roll fleet 1
"$PROGRAM" roll fleet 1 --check true > out
expect_blocked "a kept 1" withdraw fleet 1
"$PROGRAM" withdraw fleet 1 --check true > out
test "$(cat $store/till)" = 0
cmp all $store/sales
