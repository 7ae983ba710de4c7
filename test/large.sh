#!/bin/sh
# Rolls a release out to a large chain in which one model of scale fails, and checks the rules
# against the waves that the built program, $PROGRAM, prints. Then it withdraws the release. It runs
# in an empty folder.
set -eu
. "$(dirname "$0")/helpers.sh"

count=${STORES:-1000}
mkdir -p fleet/stores 2.0
echo new > 2.0/app
awk -v count="$count" 'BEGIN {
  print "store,till,scale,printer,covers"
  for (i = 0; i < count; i++) {
    printf "s%d,T%d,S%d,P%d,s%d\n", i, i % 5, i % 7, i % 11, (i + 1) % count
  }
}' > fleet/stores.csv
seq -f 'fleet/stores/s%.0f' 0 $((count - 1)) | xargs mkdir
for store in fleet/stores/*; do echo old > "$store/app"; done
write_check '[ $((${WAVES_STORE#s} % 7)) != 1 ]'

code=0
"$PROGRAM" roll fleet 2.0 --check ./check > out || code=$?
test $code = 1
grep -q '^suspected cause: scale=S1 (' out

awk -F', |: ' -v count="$count" '
  function stop(why) { print why ": " $0; exit 1 }
  /^wave / {
    split("", wave)
    first = /narrow/ ? 3 : 2
    for (f = first; f <= NF; f++) wave[substr($f, 2)] = 1
    for (i in wave) {
      if (((i + 1) % count) in wave) stop("partners share a wave")
      is_proven = passed["T" i % 5] && passed["S" i % 7] && passed["P" i % 11]
      if (NF - first >= 3 && !is_proven) stop("a large wave has untried equipment")
    }
    for (i in wave) {
      if (i % 7 != 1) passed["T" i % 5] = passed["S" i % 7] = passed["P" i % 11] = 1
      else if (++failures > 4) stop("too many stores failed")
    }
  }' out

for i in $(seq 0 $((count - 1))); do
  read -r app < "fleet/stores/s$i/app"
  if [ $((i % 7)) = 1 ]; then test "$app" = old; else test "$app" = new; fi
done

# Withdrawing it takes every store back, in waves that keep partners apart.
"$PROGRAM" withdraw fleet 2.0 --check true > out
awk -F', |: ' -v count="$count" '/^wave / {
  split("", wave)
  for (f = 2; f <= NF; f++) wave[substr($f, 2)] = 1
  for (i in wave) if (((i + 1) % count) in wave) { print "partners share a wave"; exit 1 }
}' out
test "$(cat fleet/stores/*/app | sort -u)" = old
