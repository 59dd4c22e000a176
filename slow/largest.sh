#!/bin/sh
# The requests that take too long for test/run.sh. Run it with the built program in $PROGRAM.
set -eu

expect_total() {
  expected=$1
  shift
  actual=$("$PROGRAM" "$@")
  [ "$actual" = "$expected" ] || { echo "$*: expected $expected, but got $actual"; exit 1; }
}

# OEIS A006880.
expect_total 279238341033925 1e16 --memory 2G

# OEIS A046731.
expect_total 12212914292949226570880576733896687 1e18 --power 1

# The largest prime up to the largest limit is 10^18 - 11.
expect_total 999999999999999989 1e18 --from 999_999_999_999_999_989 --power 1

# The sweep, at a limit that's too large for a float. It was checked against the sieve.
expect_total 4270829946344465942416627031296171435899747106 12345678901234567 -p 2 -r 7 -m 10

# The sieve's widest total. It came from the sweep's list of every class.
expect_total 194021379934641874589790018060885789719670426256397556202488744417913341443784321463004248699742259371162493023367244426372822825928134674429370610447430405967222262459542406505275869539475153380895066250597438762110175771 2e13 -p 16 -r 2 -m 131

# The sieve, at a limit that's too large for a float. A separate program sieved the class's members.
expect_total 698861 1e16 -r 1 -m 1e9 --memory 2420M

# A total of 1,024 bits. It was checked modulo 2^61 - 1 against a separate program.
expect_total 18281087671361340845349114314779127958115326921396452323223554708623176736971449227808591719335400744831724454304178121735774348887723282614184916687188280009297951153028243981971950097542961219479912888450072056024509213367474868498001 1e14 -p 16 --memory 2G

# Both sides of each higher limit where a total takes more words. It takes about four minutes.
stet run "$(dirname "$0")/../test/edges.stet" -- slow

# Six classes are the fewest that go to tallies, so theirs are the largest. The run checks that they
# add up.
[ "$("$PROGRAM" 1e18 -m 7 | tail -n 1)" = "all 24739954287740860" ] || { echo "1e18 -m 7 differs"; exit 1; }

# A table of 1,999,999 lines reaches a file in under ten seconds, on four idle cores.
table=$(mktemp)
trap 'rm "$table"' EXIT
timeout 10 "$PROGRAM" 1e12 --quotients -p 1 >"$table"
[ "$(wc -l <"$table")" -eq 1999999 ] || { echo "1e12 --quotients -p 1 lacks lines"; exit 1; }

# OEIS A006880, at the end of a table of twenty million lines.
last=$("$PROGRAM" 1e14 --quotients | tail -n 1)
[ "$last" = "100000000000000 3204941750802" ] || { echo "1e14 --quotients differs"; exit 1; }
