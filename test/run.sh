#!/bin/sh
# Checks the built program, $PROGRAM, against published values in the trillions.
set -eu

expect_total() {
  expected=$1
  shift
  actual=$("$PROGRAM" "$@")
  [ "$actual" = "$expected" ] || { echo "$*: expected $expected, but got $actual"; exit 1; }
}

# OEIS A006880: how many primes there are.
expect_total 37607912018 1e12
expect_total 346065536839 1e13
expect_total 3204941750802 1e14

# OEIS A046731: their sum.
expect_total 18435588552550705911377 1e12 --power 1
expect_total 1699246443377779418889494 1e13 --power 1

# OEIS A091098 and A091099: how many are 1 and 3 modulo 4.
expect_total 18803924340 1e12 --remainder 1 --modulus 4
expect_total 18803987677 1e12 --remainder 3 --modulus 4
