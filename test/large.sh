#!/bin/sh
# Finds the median of 16 million items with the optimized build, in the passes that README.md gives.
set -e
stet build bench/main.stet -o tmp/bench --quiet

check() {
  output=$(tmp/bench "$1" 16777216 "$2")
  echo "$1, memory $2: $output"
  case $output in
    "median 8388608 after $3 passes "*) ;;
    *) exit 1 ;;
  esac
}

check scattered 100000 2
check rising 100000 2
check converging 100000 2
check scattered 1000 3
check rising 1000 3
check converging 1000 4
check scattered 32 8
check rising 32 8
check converging 32 21
