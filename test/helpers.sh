# What the shell scripts share. It has no #! line, so it isn't run as a test.

# Runs the program, and checks its exit code and that it prints just what's on standard input.
expect() {
  expected_code=$1
  shift
  code=0
  "$PROGRAM" "$@" > out 2>&1 < /dev/null || code=$?
  diff - out
  test $code = "$expected_code"
}

# Makes ./check a script with these commands.
write_check() {
  printf '#!/bin/sh\n%s\n' "$1" > check
  chmod +x check
}

# What a rollout of this version prints if york is the only store, and passes.
york_passes() { printf 'wave 1: york\n\nyork  %s  passed\n\n%s: 1 passed\n' "$1" "$1"; }
