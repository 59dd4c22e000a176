#!/bin/sh
# Checks the built program, $PROGRAM, against known values in the trillions.
set -eu

expect_total() {
  expected=$1
  shift
  actual=$("$PROGRAM" "$@")
  [ "$actual" = "$expected" ] || { echo "$*: expected $expected, but got $actual"; exit 1; }
}

# OEIS A006880: how many primes there are.
expect_total 37607912018 1e12
expect_total 346065536839 1e13
expect_total 3204941750802 1e14

# OEIS A046731: their sum.
expect_total 18435588552550705911377 1e12 --power 1
expect_total 1699246443377779418889494 1e13 --power 1

# OEIS A091098 and A091099: how many are 1 and 3 modulo 4.
expect_total 18803924340 1e12 --remainder 1 --modulus 4
expect_total 18803987677 1e12 --remainder 3 --modulus 4

# One for each wider total but the widest, which is in slow/.
# These were checked modulo 2^61 - 1 against a separate program.
expect_total 5631306182096854288417358570517459397 1e13 -p 2 -r 1 -m 3
expect_total 6068695735355095325855732053940764060924497781700049245705111325259727 1e12 -p 5
expect_total 4037545868432076376638246807740097852380629669109991404467279744061081142345214450162543394699628236572177 1e12 -p 8
expect_total 3025084396433589453535447884390460195871081321213211903157124239834031888888113879909779970660114159834396766800305565846160527893709650296639 1e12 -p 11
expect_total 196901095162747684719157579548121385547005503163383573024227154489792733951736873597393418456148245328143340368963868619177054288453326826777048886190732237666714416551410603061793956282141458906658266421120146805176838 1e13 -p 16

# A006880 and A046731 again, at the largest limit and at one that's too large for a float.
expect_total 24739954287740860 1e18
expect_total 1376110854313351899159632866552 1e16 --power 1

# OEIS A007053, at the last limit below which a float holds every number. The nearest primes are
# 2^53 - 111 and 2^53 + 5.
expect_total 252252704148403 9007199254740880
expect_total 252252704148404 2^53
expect_total 252252704148405 9007199254740997

# A challenge author's reference answers. These came from the sieve, and the sweep now gives them.
expect_total 29844570422669 1e15
expect_total 157589260710736940541561021 1e14 -p 1
expect_total 10449549945144268110573967892555485354493 1e14 -p 2
expect_total 39397328109071839519043518 1e14 -p 1 -r 7 -m 10
expect_total 3725800440843371195049611948897542366497511216749151296797430392961528778808424648396031809586790556967588909052838 1e13 -p 8
expect_total "0 0
1 424811673173922816262250
2 2
3 424811889567743861149348
4 0
5 5
6 0
7 424811221567830176756770
8 0
9 424811659068282564721119
all 1699246443377779418889494" 1e13 -p 1 -m 10
[ "$("$PROGRAM" 1e12 -m 101 | cksum)" = "2117497292 1312" ] || { echo "1e12 -m 101 differs"; exit 1; }

# One class of this many goes to the sieve, here at each width but the widest. These came from the
# sweep's lists of every class.
expect_total 2662019843 1e13 -p 0 -r 2 -m 131
expect_total 13070976339395925168810 1e13 -p 1 -r 2 -m 131
expect_total 86634235639231001800039613103595814 1e13 -p 2 -r 2 -m 131
expect_total 46681455536561076152865857704708251569590783880431474205308960559280 1e12 -p 5 -r 2 -m 131
expect_total 31057035270668174983216860954577658631701193877947078644429118341655709372889107120662097217863237916782 1e12 -p 8 -r 2 -m 131
expect_total 371696196914174972433078259824238266973680534491608249563585119234675864174557570674766544180348443362859164737034040818817327795452555858278177705 4e12 -p 11 -r 2 -m 131

# Ranges. The first is OEIS A006879, the primes of twelve digits.
expect_total 33489857205 999_999_999_999 --from 1e11
expect_total 37000000109881000150224895077536706979 1000000001999 --from 1_000_000_000_039 -p 3 -m 4 -r 3
expect_total 1 9007199254740997 --from 9007199254740997

# Classes with so few members that a separate program tested each one for being prime.
expect_total 10294 1e13 -r 1 -m 2^26
expect_total 1817771012725145 1e13 -p 1 -r 2 -m 1000000007
expect_total 5447020120854931683013576135130493549005454183832183941157703777374 1e13 -p 5 -r 6469693229 -m 6469693230
expect_total 99999999999420000000000841 1e13 -p 2 -r 9999999999971 -m 1e18
