#!/bin/sh
# Checks the memory limit at the heap's peak, which comes inside add and end_pass, where held()
# can't be asked. stet eval counts the bytes that are allocated, so the figures are the same on
# every run, and don't depend on how busy or large the machine is.
set -e

# Runs a function of memory.tests, and prints the most bytes that it held at once.
peak_bytes() {
  report=$(stet eval memory.tests --cost "$1")
  case $report in
    "$1 => ok"*) echo "$report" | sed -n 's/.* and \([0-9]*\) bytes of heap at most$/\1/p' ;;
    *) echo "$report" >&2; exit 1 ;;
  esac
}

check_items() {
  bytes=$(peak_bytes "search_heavy_items($1, $2)")
  items=$((bytes / 65536 - 1))  # That's heavy_bytes, and one item is the caller's.
  echo "$1 ranks, limit $2: at most $items items"
  test "$items" -le "$2"
  test "$items" -gt $(($2 / 2))  # Otherwise the search was too easy to show anything.
}

check_items 0 32
check_items 0 72
check_items 1 32
check_items 1 100
check_items 2 64
check_items 5 160

# README.md's figure, for items that are $1 Ints wide. These limits are just past a list's doubling.
check_bytes() {
  bytes=$(peak_bytes "search_flat_items<$1>($2, $3)")
  each=$((68 + 4 * 8 * $1))
  echo "$2 ranks, limit $3: at most $((bytes / $3)) bytes of the $each for each item"
  test "$bytes" -le $(($3 * each))
  test "$bytes" -gt $(($3 * each / 2))
}

check_bytes 1 1 32
check_bytes 1 1 4114
check_bytes 1 8 2150
check_bytes 16 1 1042
check_bytes 16 8 2150
