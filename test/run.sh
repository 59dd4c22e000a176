#!/bin/sh
# Checks the built program, $PROGRAM, against known values in the trillions.
set -eu

expect_total() {
  expected=$1
  shift
  actual=$("$PROGRAM" "$@")
  [ "$actual" = "$expected" ] || { echo "$*: expected $expected, but got $actual"; exit 1; }
}

# OEIS A006880: how many primes there are.
expect_total 37607912018 1e12
expect_total 346065536839 1e13
expect_total 3204941750802 1e14

# OEIS A046731: their sum.
expect_total 18435588552550705911377 1e12 --power 1
expect_total 1699246443377779418889494 1e13 --power 1

# OEIS A091098 and A091099: how many are 1 and 3 modulo 4.
expect_total 18803924340 1e12 --remainder 1 --modulus 4
expect_total 18803987677 1e12 --remainder 3 --modulus 4

# One for each wider total but the widest, which is in slow/.
# These were checked modulo 2^61 - 1 against a separate program.
expect_total 5631306182096854288417358570517459397 1e13 -p 2 -r 1 -m 3
expect_total 6068695735355095325855732053940764060924497781700049245705111325259727 1e12 -p 5
expect_total 4037545868432076376638246807740097852380629669109991404467279744061081142345214450162543394699628236572177 1e12 -p 8
expect_total 3025084396433589453535447884390460195871081321213211903157124239834031888888113879909779970660114159834396766800305565846160527893709650296639 1e12 -p 11
expect_total 196901095162747684719157579548121385547005503163383573024227154489792733951736873597393418456148245328143340368963868619177054288453326826777048886190732237666714416551410603061793956282141458906658266421120146805176838 1e13 -p 16
