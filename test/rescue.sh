#!/bin/sh
# Tries the rescue of local files with the built program, $PROGRAM, on a real disk. It runs in an
# empty folder.
set -eu
. "$(dirname "$0")/helpers.sh"

store=fleet/stores/york
kept=fleet/.waves/stores/york/rescued

new_fleet() {
  rm -rf fleet 2.4 2.5 2.6
  mkdir -p $store 2.4 2.5 2.6
  printf 'store,till,covers\nyork,NCR,\n' > fleet/stores.csv
  echo one > $store/sales
}

# The check runs these commands in the store's folder, and stops at one that fails.
write_store_check() { write_check 'set -e; cd "$1"; '"$1"; }

# A line for each of these numbers.
rescued() { for n; do echo "york: files written during a trial are in $kept/$n"; done; }

failed() {
  cat <<REPORT
wave 1: york
  york failed, and has its old tree back: exit code 1

york  $1  failed: exit code 1

$2: 1 failed
suspected cause: the release itself
suspected cause: till=NCR (failed in york)
halted: no more stores will be given this release
REPORT
}

echo "Each failed trial's writes get a folder, which later rollouts leave alone."
new_fleet
write_store_check 'echo two >> sales; echo two > receipt; exit 1'
{ failed unknown 2.4; rescued 1; } | expect 1 roll fleet 2.4 --check ./check
{ york_passes 2.4; rescued 1; } | expect 0 roll fleet 2.4 --check true --retry
write_store_check 'echo uno > sales; exit 1'
{ failed 2.4 2.5; rescued 1 2; } | expect 1 roll fleet 2.5 --check ./check
{ york_passes 2.6; rescued 1 2; } | expect 0 roll fleet 2.6 --check true
rescued 1 2 | expect 0 recover fleet
{ printf 'york  2.6  passed\n\n2.6: 1 passed\n'; rescued 1 2; } | expect 0 status fleet
test ! -e $store/receipt
test "$(cat $store/sales $kept/1/sales $kept/1/receipt $kept/2/sales | xargs)" = "one one two two uno"

echo "Reading, deleting, and editing the release's unlisted files make no folder."
new_fleet
echo old > $store/notes
echo new > 2.4/till
echo store.conf > fleet/local.txt
echo scale=none > 2.4/store.conf
echo odd > "$store/$(printf 'caf\351 \n.txt')"
head -c 3000000 /dev/urandom > $store/stock
ln $store/sales $store/twin
ln -s nowhere $store/link
mkfifo $store/pipe
write_store_check 'cat sales store.conf > /dev/null; rm notes twin; echo edited >> till; echo x 1<> pipe
touch scratch; rm scratch; exit 1'
failed unknown 2.4 | expect 1 roll fleet 2.4 --check ./check
test ! -e $kept

echo "A listed file is local, even if it came from the release."
write_store_check 'echo scale=Avery > store.conf; exit 1'
{ failed unknown 2.4; rescued 1; } | expect 1 roll fleet 2.4 --check ./check --retry
test "$(cat $kept/1/store.conf)" = scale=Avery

echo "A store that goes on trading after a kill loses nothing to the next rollout."
new_fleet
write_store_check 'kill -KILL "$(cat ../../../pid)"'
sh -c 'echo $$ > pid; exec "$PROGRAM" roll fleet 2.4 --check ./check' > /dev/null 2>&1 || true
echo two >> $store/sales
{
  echo "york has its old tree back: its trial of 2.4 didn't finish"
  york_passes 2.4
  rescued 1
} | expect 0 roll fleet 2.4 --check true
test "$(cat $store/sales $kept/1/sales | xargs)" = "one one two"
