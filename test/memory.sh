#!/bin/sh
# Checks the memory limit at the heap's peak, which comes inside add and end_pass, where held()
# can't be asked. stet eval counts the bytes that are allocated, so the figures are the same on
# every run, and don't depend on how busy or large the machine is.
set -e

# Runs a function of memory.tests, and prints the most bytes that it held at once.
peak_bytes() {
  report=$(stet eval memory.tests --cost "$1")
  case $report in
    "$1 => ok"*) echo "$report" | sed -n 's/.* and \([0-9]*\) bytes of heap at most$/\1/p' ;;
    *) echo "$report" >&2; exit 1 ;;
  esac
}

# The limit itself, for the search $1.
check_items() {
  bytes=$(peak_bytes "$1($2, $3, :$weights)")
  items=$((bytes / 65536 - 1))  # That's heavy_bytes, and one item is the caller's.
  echo "$weights, $1, $2 ranks, limit $3: at most $items items"
  test "$items" -le "$3"
  test "$items" -gt $(($3 / 2))  # Otherwise the search was too easy to show anything.
}

# README.md's figure, for the search $1, whose items are $2 bytes wide.
check_bytes() {
  bytes=$(peak_bytes "$1($3, $4, :$weights)")
  each=$((fixed_bytes + 4 * $2))
  echo "$weights, $1, $3 ranks, limit $4: at most $((bytes / $4)) bytes of the $each for each item"
  test "$bytes" -le $(($4 * each))
  test "$bytes" -gt $(($4 * each / 2))
}

# Runs every search with the weights $1, for which README.md allows $2 bytes an item and four times
# its size.
check_all() {
  weights=$1 fixed_bytes=$2

  check_items search_heavy_items 0 32
  check_items search_heavy_items 0 72
  check_items search_heavy_items 1 32
  check_items search_heavy_items 1 100
  check_items search_heavy_items 2 64
  check_items search_heavy_items 5 160

  # These limits are just past a list's doubling.
  check_bytes "search_int_arrays<1>" 8 1 32
  check_bytes "search_int_arrays<1>" 8 1 4114
  check_bytes "search_int_arrays<1>" 8 8 2150
  check_bytes "search_int_arrays<16>" 128 1 1042
  check_bytes "search_int_arrays<16>" 128 8 2150
  check_bytes search_f32s 4 1 4114

  # The figure is for any type. Padding matters most to a narrow item, and a finder's own lists to
  # a small limit. The limit of 142 is one that the 256 items of a single byte can fill.
  for width in 1 2 3 4 5 6 7 8 9 10 11 12 17; do
    check_bytes "search_byte_arrays<$width>" "$width" 1 32
    check_bytes "search_byte_arrays<$width>" "$width" 1 142
    check_bytes "search_byte_arrays<$width>" "$width" 3 170
  done

  check_bytes search_long_streams 2 2 300
  check_bytes search_long_streams 2 3 300

  # What a lower limit gives back is really free, from the moment that it's set.
  check_items give_back_heavy_items 1 100
  check_items give_back_heavy_items 3 160
  check_bytes give_back_ints 8 1 4114
  check_bytes give_back_ints 8 8 2150
}

# One after another, these would take over a minute.
check_all unweighted 68 & first=$!
check_all all_weighted 76 & second=$!
check_all late_weights 76 & third=$!
status=0
for job in $first $second $third; do wait "$job" || status=1; done
exit $status
