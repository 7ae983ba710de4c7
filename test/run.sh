#!/bin/sh
# Tries the built program, $PROGRAM, on a real disk with real checks. It runs in an empty folder.
set -eu
. "$(dirname "$0")/helpers.sh"

# Runs a command, saves what it prints in the file out, and checks its exit code.
expect_exit() {
  expected_code=$1
  shift
  code=0
  "$@" > out 2>&1 || code=$?
  if [ "$code" != "$expected_code" ]; then
    echo "$*: expected exit code $expected_code, but got $code: $(cat out)"
    exit 1
  fi
}

expect_text() {
  grep -qF -- "$1" out || { echo "expected '$1', but got: $(cat out)"; exit 1; }
}

# Every name in a tree, with its inode, kind, mode, owner, time, link target and contents.
snapshot() (
  cd "$1"
  find . -printf '%p %i %y %m %U %G %T@ %l\n' | sort
  find . -type f -exec sha256sum {} + | sort
)

expect_old_tree() { snapshot $store | diff before -; }

wait_for_file() {
  for _ in $(seq 300); do
    if [ -e "$1" ]; then return; fi
    sleep 0.1
  done
  echo "$1 never appeared"
  exit 1
}

store=fleet/stores/a
odd_name=$(printf 'caf\351 \n.txt')
mkdir -p $store/data $store/bin outside 1.0/bin
printf 'store,till,covers\na,T,\n' > fleet/stores.csv
echo old > $store/bin/app
echo odd > "$store/$odd_name"
head -c 3000000 /dev/urandom > $store/data/sales
ln $store/data/sales $store/data/twin
ln -s "$PWD/outside" $store/logs
mkfifo -m 660 $store/pipe
chmod 640 $store/data/sales
chmod 550 $store/data
echo safe > outside/file
echo new > 1.0/bin/app
chmod 755 1.0/bin/app
ln -s bin/app 1.0/run
snapshot $store > before

echo "A failed check is undone, whatever it did to the store."
for damage in \
  'echo x >> "$1/data/sales"; echo x > "$1/bin/app"; touch "$1/junk"' \
  'chmod -R go-rwx "$1"' \
  'chmod 500 "$1"' \
  'chmod -R u+w "$1"; rm -r "$1"' \
  'chmod -R u+w "$1"; rm -r "$1"; ln -s "$PWD/outside" "$1"'
do
  write_check "$damage; echo the scale is silent; exit 3"
  expect_exit 1 "$PROGRAM" roll fleet 1.0 --check ./check --retry
  expect_text 'failed: exit code 3: the scale is silent'
  expect_old_tree
done

echo "What a check leaves running can't reach the restored tree."
write_check 'setsid sh -c "sleep 1; touch $1/late" & exit 1'
expect_exit 1 "$PROGRAM" roll fleet 1.0 --check ./check --retry
expect_text 'failed: exit code 1'
sleep 1.5
expect_old_tree

echo "A check that hangs, crashes or is missing leaves the old tree."
write_check 'sleep 60'
expect_exit 1 "$PROGRAM" roll fleet 1.0 --check ./check --retry --timeout 1s
expect_text 'failed: took over 1s'
write_check 'kill -KILL $$'
expect_exit 1 "$PROGRAM" roll fleet 1.0 --check ./check --retry
expect_text 'failed: killed by signal 9'
expect_exit 2 "$PROGRAM" roll fleet 1.0 --check ./missing --retry
expect_text "can't run the check ./missing"
expect_old_tree

echo "SIGTERM puts the store back at once, and SIGKILL leaves that to the next run."
write_check 'touch started; sleep 60'
for signal in TERM KILL; do
  "$PROGRAM" roll fleet 1.0 --check ./check > /dev/null 2>&1 &
  wait_for_file started
  rm started
  kill -$signal $!
  wait $! || true
  if [ $signal = KILL ]; then
    expect_exit 0 "$PROGRAM" status fleet
    expect_text 'a  1.0  unchecked'
    expect_exit 0 "$PROGRAM" recover fleet
  fi
  expect_old_tree
done

echo "A pass keeps the release, and the local files as they were."
local_files() { stat -c '%n %a %u %g %h %y' $store/data $store/data/sales "$store/$odd_name"; }
local_files > local_before
write_check '[ "$WAVES_STORE $WAVES_VERSION $(cat "$1/run")" = "a 1.0 new" ]'
expect_exit 0 "$PROGRAM" roll fleet 1.0 --check ./check
expect_text 'a  1.0  passed'
local_files | diff local_before -
cmp $store/data/sales fleet/.waves/stores/a/original/data/sales
test -x $store/bin/app
test -p $store/pipe
test "$(cat $store/logs/file)" = safe

echo "The tree that the first release replaced is kept exactly, through later ones."
for version in 2.0 3.0; do
  mkdir $version
  expect_exit 0 "$PROGRAM" roll fleet $version --check true
done
snapshot fleet/.waves/stores/a/original | diff before -

chmod -R u+w fleet
