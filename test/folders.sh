#!/bin/sh
# Takes a store with a folder of its own through releases and a withdrawal, with the built program,
# $PROGRAM, on a real disk. It runs in an empty folder.
set -eu
. "$(dirname "$0")/helpers.sh"

store=fleet/stores/york
mkdir -p $store/spool 2.6 2.7
printf 'store,till,covers\nyork,NCR,\n' > fleet/stores.csv
echo one | tee $store/sales > $store/spool/job
chmod 2770 $store/spool
spool=$(stat -c '%a %u %g' $store/spool)
for version in 2.4 2.5; do
  mkdir -p $version/spool $version/fonts
  echo jobs > $version/spool/README
  echo a > $version/fonts/small
done
for version in 2.4 2.5 2.6; do echo $version > $version/prices.conf; done
echo "a file" > 2.7/spool
echo 2.7 > 2.7/printer.conf

echo "The store's empty spool outlasts the releases that had one, and their fonts don't."
write_check 'rm "$1/spool/job"'
york_passes 2.4 | expect 0 roll fleet 2.4 --check ./check
york_passes 2.5 | expect 0 roll fleet 2.5 --check true
test "$(cat $store/spool/README $store/fonts/small | xargs)" = "jobs a"
york_passes 2.6 | expect 0 roll fleet 2.6 --check true
test "$(ls $store | xargs): $(ls -A $store/spool)" = "prices.conf sales spool: "
test "$(stat -c '%a %u %g' $store/spool)" = "$spool"

echo "It blocks a release that has a file there."
obstacle="its local spool is in the release's way"
report="york  2.6  blocked: $obstacle

2.7: 1 blocked"
printf 'wave 1: york\n  york was left as it was: %s\n\n%s\n' "$obstacle" "$report" |
  expect 1 roll fleet 2.7 --check true

echo "A misspelled line stops a withdrawal, and one that names a blocked release's file doesn't."
echo mine > $store/prices.conf
printf '# ours\nprinter.conf\nprice.conf\n' > fleet/local.txt
echo 'waves: local.txt, line 3: "price.conf" is in neither the release nor any store' |
  expect 2 withdraw fleet 2.6 --check true
echo "$report" | expect 0 status fleet

printf '# ours\nprinter.conf\nprices.conf\n' > fleet/local.txt
expect 0 withdraw fleet 2.6 --check true <<REPORT
wave 1: york

york  2.5  failed: withdrawn

2.6: 1 failed
suspected cause: the release itself
suspected cause: till=NCR (failed in york)
halted: no more stores will be given this release
REPORT
test "$(cat $store/prices.conf $store/spool/README $store/fonts/small | xargs)" = "mine jobs a"
test "$(stat -c '%a %u %g' $store/spool)" = "$spool"
