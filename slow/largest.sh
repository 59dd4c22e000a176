#!/bin/sh
# The requests that take too long for test/run.sh. Run it with the built program in $PROGRAM.
set -eu

expect_total() {
  expected=$1
  shift
  actual=$("$PROGRAM" "$@")
  [ "$actual" = "$expected" ] || { echo "$*: expected $expected, but got $actual"; exit 1; }
}

# OEIS A006880.
expect_total 279238341033925 1e16 --memory 2G

# The widest total. It was checked modulo 2^61 - 1 against a separate program.
expect_total 18281087671361340845349114314779127958115326921396452323223554708623176736971449227808591719335400744831724454304178121735774348887723282614184916687188280009297951153028243981971950097542961219479912888450072056024509213367474868498001 1e14 -p 16 --memory 2G
