#!/bin/sh
# Tries an operator's small slips with the built program, $PROGRAM, on a real disk. It runs in an
# empty folder.
set -eu
. "$(dirname "$0")/helpers.sh"

unmatched() { echo "waves: local.txt, line $1: \"$2\" is in neither the release nor any store"; }
kept() { echo "original trees kept: $1, in fleet/.waves/stores/*/original"; }

echo "A misspelled line is refused, and a file that's left out of local.txt is kept in original/."
store=fleet/stores/york
original=fleet/.waves/stores/york/original
mkdir -p $store/sales 2.4 2.5 2.6
printf 'store,till,covers\nyork,NCR,\n' > fleet/stores.csv
echo scale=Avery > $store/store.conf
echo vat=20 > $store/prices.conf
echo one > $store/sales/monday
echo scale=none > 2.4/store.conf
echo vat=0 > 2.4/prices.conf
echo printer=none > 2.4/printer.conf
echo vat=5 > 2.5/prices.conf
echo vat=6 > 2.6/prices.conf

printf '# settings\nstore.cnf\n' > fleet/local.txt
unmatched 2 store.cnf | expect 2 roll fleet 2.4 --check true
printf 'york  unknown\n\nno release yet\n' | expect 0 status fleet

printf '# settings\nstore.conf\nsales/\nprinter.conf\n' > fleet/local.txt
{ york_passes 2.4; kept 1; } | expect 0 roll fleet 2.4 --check true
{ york_passes 2.5; kept 1; } | expect 0 roll fleet 2.5 --check true
test "$(cat $store/store.conf $store/prices.conf | xargs)" = "scale=Avery vat=5"
test "$(ls $original | xargs)" = "prices.conf sales store.conf"
test "$(cat $original/prices.conf $original/sales/monday | xargs)" = "vat=20 one"

echo 'store.conf  # scales' > fleet/local.txt
unmatched 1 'store.conf  # scales' | expect 2 roll fleet 2.6 --check true

echo "Correcting a model's name doesn't lift its hold."
rm -r fleet 2.4
mkdir -p fleet/stores/bath fleet/stores/york fleet/stores/truro 2.4
printf 'store,scale,covers\nbath,Avery,\nyork,Mettler,truro\ntruro,Mettler,\n' > fleet/stores.csv
echo one > fleet/stores/bath/sales
echo old | tee fleet/stores/york/till > fleet/stores/truro/till
echo new > 2.4/till
write_check 'test $WAVES_STORE = bath'

expect 1 roll fleet 2.4 --check ./check <<REPORT
wave 1: york, bath
  york failed, and has its old tree back: exit code 1

bath   2.4      passed
york   unknown  failed: exit code 1
truro  unknown  held back: scale=Mettler

2.4: 1 passed, 1 failed, 1 held back
suspected cause: scale=Mettler (failed in york)
REPORT

sed -i 's/Mettler/Mettler Toledo/' fleet/stores.csv
expect 2 roll fleet 2.4 --check true <<REPORT
waves: york failed 2.4 with scale=Mettler, which stores.csv no longer gives it: restore that, or use --retry or --skip
REPORT

expect 0 roll fleet 2.4 --check true --retry <<REPORT
wave 1: york
wave 2: truro

bath   2.4  passed
york   2.4  passed
truro  2.4  passed

2.4: 3 passed
$(kept 2)
REPORT
