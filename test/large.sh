#!/bin/sh
# Finds the median of 16 million items with the optimized build, in the passes that README.md gives.
set -e
stet build bench/main.stet -o tmp/bench --quiet

check() {
  output=$(tmp/bench "$1" 16777216 "$2")
  echo "$1, memory $2: $output"
  case $output in
    "median 8388608 after $3 passes "*) ;;
    *) exit 1 ;;
  esac
}

check scattered 100000 2
check rising 100000 2
check converging 100000 2
check scattered 1000 3
check rising 1000 3
check converging 1000 4
check scattered 32 8
check rising 32 8
check converging 32 21

# The same streams with the weights $1, whose median $2 was found by adding them up in order. With
# the limit $3, the three orders take $4, $5 and $6 passes.
check_weighted() {
  weights=$1 median=$2 limit=$3
  shift 3
  for order in scattered rising converging; do
    output=$(tmp/bench "$order" 16777216 "$limit" "$weights")
    echo "$order, $weights, memory $limit: $output"
    case $output in
      "median $median after $1 passes "*) shift ;;
      *) exit 1 ;;
    esac
  done
}

check_weighted even 8388608 1000 3 3 4
check_weighted even 8388608 32 9 8 22
check_weighted by_value 11863283 1000 3 3 3
check_weighted by_value 11863283 32 8 8 9
check_weighted uneven 8388615 1000 3 3 4
check_weighted uneven 8388615 32 7 8 18
check_weighted few_huge 8385866 1000 1 2 2
check_weighted few_huge 8385866 32 4 4 8
