#!/bin/sh
# Runs the bank's whole test run through an optimized build. Only there do captures really go to
# several cores, and boxes through vector instructions. The checksum is of the package's own answer,
# so it has to be taken again if the rules or bench/bank.stet change. The second is of the same run
# with a tap area on every control. None of the bank's overlaps is a pixel thin, so slack mustn't
# change its answer.
set -eu

folder=$(mktemp -d)
trap 'rm -rf "$folder"' EXIT

stet build bench/test_run.stet -o "$folder/test_run"

check() {
  expected=$1
  shift
  for cores in 1 4; do
    STET_CORES=$cores "$folder/test_run" "$@" > "$folder/out"
    actual=$(cksum < "$folder/out")
    if [ "$actual" != "$expected" ]; then
      echo "test_run $*: on $cores cores the checksum was $actual, and not $expected"
      exit 1
    fi
  done
}

check "3351141039 382152"
check "3351141039 382152" --slack
check "1749880692 1338582" --tap-areas
