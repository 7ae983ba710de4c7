#!/bin/sh
# Takes a chain through releases and withdrawals in which stores fail or are blocked, and checks
# each reason that the built program, $PROGRAM, gives. It runs in an empty folder.
set -eu
. "$(dirname "$0")/helpers.sh"

# Gives a release its own check, which `--check python3` runs from the store's folder.
add_self_test() {
  cat > "$1/__main__.py" <<PYTHON
import os, shutil, sys, time
shutil.rmtree(sys.argv[0] + "/__pycache__", ignore_errors=True)
store = os.environ["WAVES_STORE"]
$2
PYTHON
}

add_stores() {
  for store; do
    mkdir -p "fleet/stores/$store"
    echo one > "fleet/stores/$store/sales"
  done
}

add_stores bath york hull truro leeds
cat > fleet/stores.csv <<CSV
store,till,scale,covers
bath,NCR,Avery,
york,Toshiba,Mettler,
hull,NCR,Mettler,
truro,NCR,Mettler,hull
leeds,Toshiba,Avery,
CSV

mkdir 2.4 2.5
echo 2.4 > 2.4/till
add_self_test 2.4 'if os.path.exists("hang"):
    time.sleep(60)
if store in ("york", "hull", "truro"):
    print("testing the till")
    print("the scale doesn'\''t answer")
    sys.exit(1)'
echo 2.5 | tee 2.5/till > 2.5/coupons
add_self_test 2.5 'sys.exit(3 if store in ("hull", "truro") else 0)'

echo "A failure quotes the check's last line, and one more store narrows down the cause."
expect 1 roll fleet 2.4 --check python3 <<REPORT
wave 1: hull, leeds
  hull failed, and has its old tree back: exit code 1: the scale doesn't answer
wave 2, to narrow down a cause: bath

bath   2.4      passed
york   unknown  held back: scale=Mettler
hull   unknown  failed: exit code 1: the scale doesn't answer
truro  unknown  held back: scale=Mettler
leeds  2.4      passed

2.4: 2 passed, 1 failed, 2 held back
suspected cause: scale=Mettler (failed in hull)
REPORT

echo "Two pieces of equipment that have each passed are blamed together."
expect 1 roll fleet 2.5 --check python3 --first bath --first york <<REPORT
wave 1, pilots: bath, york
wave 2: hull, leeds
  hull failed, and has its old tree back: exit code 3

bath   2.5      passed
york   2.5      passed
hull   unknown  failed: exit code 3
truro  unknown  held back: scale=Mettler with till=NCR
leeds  2.5      passed

2.5: 3 passed, 1 failed, 1 held back
suspected cause: scale=Mettler with till=NCR (failed in hull)
REPORT

echo "A release that has been patched is refused, even on a retry."
echo "2.5, patched" > 2.5/till
echo "waves: release 2.5 has changed since it was first rolled out; give it a new name" |
  expect 2 roll fleet 2.5 --check true --retry

echo "A store keeps a withdrawn release if the check hangs on its earlier one."
touch hang
expect 1 withdraw fleet 2.5 --check python3 --store bath --timeout 2s <<REPORT
wave 1: bath
  bath kept 2.5: took over 2s

bath   2.5      failed: withdrawn, but still in place
york   2.5      passed
hull   unknown  failed: exit code 3
truro  unknown  held back: till=NCR
leeds  2.5      passed

2.5: 2 passed, 2 failed, 1 held back
suspected cause: till=NCR (failed in bath, hull)
REPORT

echo "An earlier release can be rolled out again."
expect 0 roll fleet 2.4 --check true --retry <<REPORT
wave 1: hull, leeds
wave 2: bath, york, truro

bath   2.4  passed
york   2.4  passed
hull   2.4  passed
truro  2.4  passed
leeds  2.4  passed

2.4: 5 passed
REPORT

echo "No store goes back to a version that was withdrawn from it, or over a local file."
echo ours > fleet/stores/leeds/coupons
expect 1 withdraw fleet 2.4 --check true --store leeds --store york --store bath <<REPORT
wave 1: bath, york, leeds
  bath kept 2.4: 2.5 was withdrawn here
  leeds kept 2.4: its local coupons is in the release's way

bath   2.4  failed: withdrawn, but still in place
york   2.5  failed: withdrawn
hull   2.4  passed
truro  2.4  passed
leeds  2.4  failed: withdrawn, but still in place

2.4: 2 passed, 3 failed
suspected cause: scale=Avery (failed in bath, leeds)
suspected cause: till=Toshiba (failed in york)
REPORT

echo "A store with no folder is blocked, which proves nothing about its equipment."
rm -r fleet 2.4/__main__.py
add_stores bath york
printf 'store,till,covers\nely,NCR,\nbath,NCR,\nyork,NCR,\n' > fleet/stores.csv
expect 1 roll fleet 2.4 --check true --small 1 <<REPORT
wave 1: ely
  ely was left as it was: fleet/stores/ely: no such file or folder
wave 2: bath
wave 3: york

ely   unknown  blocked: fleet/stores/ely: no such file or folder
bath  2.4      passed
york  2.4      passed

2.4: 2 passed, 1 blocked
REPORT

echo "A misspelled partner is refused."
printf 'store,till,covers\nbath,NCR,yrok\nyork,NCR,\n' > fleet/stores.csv
echo "waves: stores.csv: bath covers for yrok, which isn't listed" | expect 2 plan fleet
