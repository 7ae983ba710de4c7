#!/bin/sh
# Withdraws releases with the built program, $PROGRAM, on a real disk. It runs in an empty folder.
set -eu
. "$(dirname "$0")/helpers.sh"

kept="original trees kept: 5, in fleet/.waves/stores/*/original"
all_failed="2.5: 5 failed
suspected cause: the release itself
suspected cause: scale=Avery (failed in bath, wells, ely)
suspected cause: scale=Mettler (failed in york, hull)
halted: no more stores will be given this release
$kept"

mkdir -p fleet 2.4/fonts 2.5 2.6
printf 'store,scale,covers\nbath,Avery,wells\nwells,Avery,\nyork,Mettler,\nhull,Mettler,\nely,Avery,\n' \
  > fleet/stores.csv
echo store.conf > fleet/local.txt
for store in bath wells york hull ely; do
  mkdir -p fleet/stores/$store
  echo first | tee fleet/stores/$store/till > fleet/stores/$store/store.conf
  echo one > fleet/stores/$store/sales
done
echo 2.4 | tee 2.4/till > 2.4/fonts/small
echo 2.5 | tee 2.5/till > 2.5/coupons
echo default | tee 2.4/store.conf > 2.5/store.conf
echo 2.6 > 2.6/till

# It passes just if the store has its earlier files, and today's local ones.
cat > check <<'SCRIPT'
#!/bin/sh
cd "$1"
found="$WAVES_VERSION: $(ls | xargs): $(cat till sales store.conf | xargs)"
case $WAVES_STORE in
  ely) test "$found" = "unknown: sales store.conf till: first one two tuned" ;;
  york) test "$found" = "2.4: fonts sales store.conf till: 2.4, patched one two tuned" ;;
  *) test "$found $(cat fonts/small)" = "2.4: fonts sales store.conf till: 2.4 one two tuned 2.4" ;;
esac
SCRIPT
chmod +x check

"$PROGRAM" roll fleet 2.4 --check true --skip ely > /dev/null
echo "2.4, patched" > fleet/stores/york/till
chmod 2750 fleet/stores/york/till
patched=$(stat -c '%a %u %g %y' fleet/stores/york/till)
"$PROGRAM" roll fleet 2.5 --check true > /dev/null
"$PROGRAM" roll fleet 2.6 --check false > /dev/null || test $? = 1
for store in fleet/stores/*; do
  echo two >> "$store/sales"
  echo tuned > "$store/store.conf"
done

echo "The named stores go back, with their hand edits, even after a later release has failed."
expect 0 withdraw fleet 2.5 --check ./check --store hull --store york <<REPORT
wave 1: york, hull

bath   2.5  passed
wells  2.5  passed
york   2.4  failed: withdrawn
hull   2.4  failed: withdrawn
ely    2.5  passed

2.5: 3 passed, 2 failed
suspected cause: scale=Mettler (failed in york, hull)
$kept
REPORT
test "$(stat -c '%a %u %g %y' fleet/stores/york/till)" = "$patched"

echo "A store whose check fails keeps the release, and the next withdrawal tries it again."
expect 1 withdraw fleet 2.5 --check false <<REPORT
wave 1: bath, ely
  bath kept 2.5: exit code 1
  ely kept 2.5: exit code 1
wave 2: wells
  wells kept 2.5: exit code 1

bath   2.5  failed: withdrawn, but still in place
wells  2.5  failed: withdrawn, but still in place
york   2.4  failed: withdrawn
hull   2.4  failed: withdrawn
ely    2.5  failed: withdrawn, but still in place

$all_failed
REPORT

report="bath   2.4      failed: withdrawn
wells  2.4      failed: withdrawn
york   2.4      failed: withdrawn
hull   2.4      failed: withdrawn
ely    unknown  failed: withdrawn

$all_failed"
printf 'wave 1: bath, ely\nwave 2: wells\n\n%s\n' "$report" | expect 0 withdraw fleet 2.5 --check ./check
test "$(cat fleet/.waves/stores/ely/original/sales)" = one

echo "The release isn't given out again, and no store goes back a second step."
printf '\n%s\n' "$report" | expect 1 roll fleet 2.5 --check true
expect 1 withdraw fleet 2.4 --check true --store york --store ely <<REPORT
wave 1: york
  york kept 2.4: no earlier tree is kept

bath   2.4      passed
wells  2.4      passed
york   2.4      failed: withdrawn, but still in place
hull   2.4      passed
ely    unknown  waiting

2.4: 3 passed, 1 failed, 1 waiting
no equipment explains the failure in york
halted: no more stores will be given this release
$kept
REPORT
