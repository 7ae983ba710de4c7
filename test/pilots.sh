#!/bin/sh
# Starts rollouts with pilots, with the built program, $PROGRAM. It runs in an empty folder.
set -eu
. "$(dirname "$0")/helpers.sh"

new_fleet() {
  rm -rf fleet
  mkdir -p fleet/stores
  cat > fleet/stores.csv
  sed '1d; s/,.*//; s|^|fleet/stores/|' fleet/stores.csv | xargs mkdir
  for store in fleet/stores/*; do echo one > "$store/sales"; done
}

stores="store,till,scale,printer,covers
bath,NCR,Avery,Epson,wells
wells,NCR,Avery,Epson,
york,Toshiba,Mettler,Star,leeds
leeds,Toshiba,Avery,Epson,
hull,NCR,Mettler,Epson,
derby,NCR,Avery,Star,
truro,Toshiba,Mettler,Epson,
ely,NCR,Avery,Epson,"

waves="wave 1, pilots: ely, derby
wave 2: york
wave 3: bath, leeds, hull, truro
wave 4: wells"

all_passed="
bath   2.4  passed
wells  2.4  passed
york   2.4  passed
leeds  2.4  passed
hull   2.4  passed
derby  2.4  passed
truro  2.4  passed
ely    2.4  passed

2.4: 8 passed"

hull_failed="
bath   2.4      passed
wells  2.4      passed
york   unknown  held back: scale=Mettler
leeds  2.4      passed
hull   unknown  failed: exit code 1
derby  2.4      passed
truro  unknown  held back: scale=Mettler
ely    2.4      passed

2.4: 5 passed, 1 failed, 2 held back
suspected cause: scale=Mettler (failed in hull)"

unknown="waves: --first: there's no store named yrok"

mkdir 2.4
echo 2.4 > 2.4/till
write_check 'case $WAVES_STORE in york | hull | truro) exit 1 ;; esac'

echo "The pilots make up the first wave, of a plan and of a rollout."
echo "$stores" | new_fleet
echo "$waves" | expect 0 plan fleet --first ely --first derby
echo "$unknown" | expect 2 plan fleet --first yrok
echo "$unknown" | expect 2 roll fleet 2.4 --check true --first ely --first yrok
test ! -e fleet/.waves
expect 0 roll fleet 2.4 --check true --first ely --first derby --first ely <<END
$waves
$all_passed
END

echo "A pilot's failure counts like any other, until it's retried."
echo "$stores" | new_fleet
expect 1 roll fleet 2.4 --check ./check --first hull --first ely <<END
wave 1, pilots: hull, ely
  hull failed, and has its old tree back: exit code 1
wave 2: leeds, derby
wave 3: bath
wave 4: wells
$hull_failed
END
echo "$hull_failed" | expect 1 roll fleet 2.4 --check ./check --first hull --first ely
echo "$hull_failed" | expect 1 roll fleet 2.4 --check true --first truro
expect 0 roll fleet 2.4 --check true --retry --first ely --first truro --first hull <<END
wave 1, pilots: truro, hull
wave 2: york
$all_passed
END

echo "A skipped pilot is left out."
echo "$stores" | new_fleet
expect 0 roll fleet 2.4 --check true --small 2 --skip hull --first hull --first truro <<END
wave 1, pilots: truro
wave 2: derby
wave 3: bath, york, ely
wave 4: wells, leeds

bath   2.4      passed
wells  2.4      passed
york   2.4      passed
leeds  2.4      passed
hull   unknown  skipped
derby  2.4      passed
truro  2.4      passed
ely    2.4      passed

2.4: 7 passed, 1 skipped
END

echo "Half of a large chain can be pilots, and they all go first."
count=${STORES:-1000}
awk -v count="$count" 'BEGIN {
  print "store,till,scale,covers"
  for (i = 0; i < count; i++) printf "s%d,T%d,S%d,s%d\n", i, i % 5, i % 7, (i + 1) % count
}' | new_fleet
pilots=$(seq -f '--first s%.0f' $((count - 1)) -1 $((count / 2)))
"$PROGRAM" plan fleet $pilots > planned
"$PROGRAM" roll fleet 2.4 --check true $pilots > out
grep '^wave ' out | diff planned -
awk -F', |: ' -v count="$count" '{
  for (f = /pilots/ ? 3 : 2; f <= NF; f++) {
    if ((substr($f, 2) + 0 < int(count / 2)) != (++started > count - int(count / 2))) {
      print $f " is out of turn"
      exit 1
    }
  }
}' planned
