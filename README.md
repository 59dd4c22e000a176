# prime-totals

Counts the primes up to a limit, or adds up their powers, exactly and without listing them. It's for
reference answers far beyond an ordinary sieve.

Build it with `stet release -o out/prime-totals`, and then, in out/:

    $ ./prime-totals 1e13                               # how many primes there are up to 10^13
    346065536839
    $ ./prime-totals 1e12 --power 1                     # the sum of those up to 10^12
    18435588552550705911377
    $ ./prime-totals 10^12 --remainder 1 --modulus 4    # one remainder class
    18803924340
    $ ./prime-totals 999_999_999_999 --from 1e11        # a range: the primes of twelve digits
    33489857205
    $ ./prime-totals 100 --modulus 4                    # every class, and their sum
    0 0
    1 11
    2 1
    3 13
    all 25
    $ ./prime-totals 1e16 -r 1 -m 1e9
    prime-totals: this needs 2420 MiB of memory, but the allowance is 1024 MiB. To run it, add --memory 2420M
    $ ./prime-totals 1e12 -m 1009 --memory 1M
    prime-totals: this needs 36 MiB of memory, but the allowance is 1 MiB. To run it, add --memory 36M
    prime-totals: to work out every class at once, which is usually much quicker, use --memory 207M

| Argument | What it means |
|-|-|
| `LIMIT` | The largest number to include, from 0 to 10^18, as in `1000000`, `1_000_000`, `1e6` or `10^6` |
| `-p`, `--power K` | Add up the primes' Kth powers, for K from 0 to 16. The default, 0, counts them |
| `-m`, `--modulus M` | From 1 to 10^18. By itself it lists every class |
| `-r`, `--remainder R` | Only take the primes that leave R when divided by M. R is below M |
| `--from A` | Only take the primes from A to LIMIT, with both ends included. A is from 0 to LIMIT, and is written like it. It can't go with `--quotients` |
| `--quotients` | Print a table of the totals at every quotient of the limit, as below. M is then at most 1,000 |
| `--memory SIZE` | The allowance, such as `512M` or `8G`, in powers of 1,024. The default is `1G` |

It exits with 1 if the request doesn't fit the allowance, with 2 for a mistake in the command line,
and with 101 if its output couldn't be written or one of its checks failed. A list is only complete,
and checked, once its `all` line is printed.

A list that goes a class at a time only for want of memory prints that last advice on standard error
before it starts, and then carries on. Each line reaches a file or a pipe within about a second of
being known, and a list ends early if a write fails or its reader has gone.

With `--from`, each line of a list has its class's total within the range, and `all` has the range's.
A range is the total up to LIMIT less the one up to A - 1, so it takes about as long as those two
runs, however narrow it is. It needs up to 128 MiB more than the larger of them, for what the other
has freed. So a list may need a larger allowance to go all at once, which its advice names.

It uses every core that the allowance has room for, unless `STET_CORES` gives a lower number. The need
covers four, and each further one takes a mebibyte besides its own tables. On four cores of an EPYC:

| Request | Time | Memory needed | Memory used |
|-|-:|-:|-:|
| `1e13` | 0.01 s | 21 MiB | 8 MiB |
| `1e15` | 0.08 s | 28 MiB | 15 MiB |
| `1e18` | 6 s | 222 MiB | 180 MiB |
| `1e14 -p 1` | 0.03 s | 23 MiB | 9 MiB |
| `1e14 -r 1 -m 4` | 0.04 s | 23 MiB | 10 MiB |
| `1e13 -p 8` | 0.04 s | 23 MiB | 9 MiB |
| `1e13 -p 16` | 0.1 s | 25 MiB | 13 MiB |
| `1e12 -m 101` | 0.04 s | 27 MiB | 14 MiB |
| `1e13 -r 1 -m 1000003` | 0.2 s | 92 MiB | 72 MiB |

## The totals at every quotient
`--quotients` prints a line for each distinct value V of LIMIT / d, rounded down, from 1 up to LIMIT.
After V comes the total that asking for V as the limit would give. With `--modulus` alone, that's the
totals of the remainders 0 to M - 1, and then the unrestricted one.

    $ ./prime-totals 10 --quotients
    1 0
    2 1
    3 2
    5 3
    10 4
    $ ./prime-totals 10 --quotients --modulus 4 | tail -n 1
    10 0 1 1 2 4

For example, a semiprime is p × q for primes p ≤ q. So each p up to the limit's square root has as
many as the count at LIMIT / p less the count at p - 1, and one run counts them all:

    $ ./prime-totals 1e11 --quotients | python3 -c '
    import math, sys
    count = dict(map(int, line.split()) for line in sys.stdin)
    limit = max(count)
    primes = [p for p in range(2, math.isqrt(limit) + 1) if count[p] > count[p - 1]]
    print(sum(count[limit // p] - count[p - 1] for p in primes))'
    13959990342

A table is only complete, and checked, once its line for LIMIT is printed. It's worked out before its
first line, and ends early if a write fails or its reader has gone. Its time and memory grow with the
number of classes that can hold many primes, even if it only shows one of them. Like any request, it
needs more where a higher limit makes each total take more words. On four cores of a Xeon:

| Request, with `--quotients` | Time | Memory needed | Memory used |
|-|-:|-:|-:|
| `1e12 -p 1` | 1.4 s | 43 MiB | 30 MiB |
| `1e13 -p 1` | 7 s | 93 MiB | 80 MiB |
| `1e14` | 22 s | 178 MiB | 166 MiB |
| `1e12 -p 1 -m 10` | 5 s | 88 MiB | 75 MiB |
| `1e9 -r 1 -m 997` | 2.4 s | 261 MiB | 248 MiB |

## How it works
It keeps totals only for the distinct values of the limit divided by a whole number, and removes
composites from them one small prime at a time. There are two forms of that, with the same answers:
- **The sweep** serves a modulus with up to 128 classes that can hold many primes, and lists of every
  class up to a size that grows with the limit. It keeps the large quotients' totals as one signed
  sum, and sieves the table of small quotients a segment at a time, for all classes at once. The top
  of src/sweep/sweep.stet has the method.
- **The sieve** serves larger moduli and tiny limits, and takes a run for each class of a list. It
  keeps a row for each large quotient, in just the class that's needed, so neither time nor memory
  grows with the number of classes. The top of src/sieve.stet has the method.

Both take short cuts that only leave the limit's own total right. So a table comes from **the full
sieve**, in src/full_sieve.stet, which keeps every large quotient's total in every class.

## What's proved
Each of these is about the runs that don't stop on a check. None says that the totals are right.
Reading the arguments into a request is only tested. So are wording the totals, refusals and advice,
and noticing that a write has failed.

**Arithmetic**
- Dividing by an integer reciprocal gives the true quotient. So do the sweep's divisions in floating
  point, for divisors up to 2^30 and quotients in the segment at hand, and so does its split of a
  quotient into periods. Every plan's primes and segments are small enough for those proofs. That the
  sweep only asks for such quotients is tested.
- Multiword sums, differences, products and powers are exact, and only report an overflow if the
  exact result doesn't fit. Products and inverses modulo a number are exact.
- The sweep's pieces hold the whole of each power in an ascending batch. Their products with a batch
  of totals are exact, and never overflow a word. Its tallies of counts are exact too.
- A class whose members share a factor can hold no prime but that factor. Any other class's odd
  members are a class of an even modulus, which is what's sieved. The amount that's worked out for
  that factor, or for 2, is right. Adding it to the total is only tested.

**Widths**
- The width that a sieve or a sweep runs at holds any sum of up to R × LIMIT powers of numbers up to
  LIMIT, where R is 3 for the sieve and 16 × (K + 1)! for the sweep. The half width does the same for
  the limit's square root, with R = 3. A table's full sieve has the same, with R = 1 for its width.
- The sweep's width therefore holds 2 × (K + 1)! times the sum of (d × x)^K over every odd d up to the
  root and every odd x up to LIMIT / d, which are the terms that it's built from.
- In every sweep that starts, a plane's word holds a limb for each of the wheel's numbers up to the
  root, the limbs hold the power of any of those numbers, and 16 bits hold the number of places in a
  segment.
- These proofs stop at the sizes. That the program only forms such sums is tested, as below.

**Memory**

These are about the *need*, which the program calculates. That a run really takes no more is only
measured.
- A request, a range, a list or a table is refused just when its need is above the allowance on the
  command line. The refusal has that need, rounded up to a mebibyte.
- A refused request starts no total and prints nothing on standard output. A list or a table is never
  refused after its first line.
- A sweep, a sieve or a table's full sieve only starts on a number of cores for which its own need,
  with their threads, fits the allowance.
- A range's two ends share the allowance, and so do a table and its check. The shares are enough for
  each, and fit the allowance together, where a range's smaller share counts for at most 128 MiB.
  That each part keeps within its share, and not just within the whole allowance, is only tested.
- The need is at most 16 MiB plus 240 bytes for each number up to the limit's square root, counting 0.
  A range's is at most 240 more for each, and at most 128 MiB more. A table's is at most 32 MiB plus
  410 + 272 × M bytes for each, which is far more than most need.

**Ranges**
- A range's total is the one worked out up to LIMIT, less the one up to A - 1. So is each line of its
  list, though looking up a class's total at each end is only tested. For an A of 0, 1 or 2, there's
  nothing to take away.
- If those two totals are right, their difference counts each prime of the range and the class once,
  at either end too, and nothing else. Two ranges that meet then add up to the one that spans them.

**Lists**
- The advice's amount is the least whole number of mebibytes with which a list is admitted and works
  out every class at once.
- A refused list's refusal has that advice just when it's above the refusal's own amount, and a single
  total's never has. Printing it after the refusal is only tested.
- An admitted list is advised once, before any of its work, if it goes a class at a time and some
  allowance would change that. Otherwise it isn't advised.
- Which lists can go at once is only tested. One with too many classes for its limit and power never
  can, so it gets no advice and may take minutes or more. If a range's A - 1 is below 2^28, the primes
  below A may go a class at a time even with the advised allowance, which is quick.
- The `all` line is only printed after a line for each remainder, in order, and only if their totals'
  sum equals the unrestricted total that's worked out afterwards. So it's proved that every list is
  checked, but not that it passes. The check wouldn't notice a prime in the wrong class.
- No total starts, and no `all` line is printed, once a write is found to have failed. Otherwise an
  admitted list goes on to its `all` line.

**Tables**
- A table's lines are for just the limit's quotients, each once and in ascending order. It stops once
  a write is found to have failed, and otherwise goes on to the line for the limit. It's never
  advised.
- A line of every class has a total for each, and its last number is their exact sum. That those are
  the totals that single requests give is only tested.
- The line for the limit is only printed if its last number equals the total that was worked out as a
  single request. So it's proved that every table's last number is checked, but not that it passes.

## What's only tested, or checked as it runs
- **The totals** are tested against a list of primes, the textbook form of the method, and published
  values up to 10^18, on both sides of 2^53. The sweep and the sieve are also tested against each
  other.
- **A table's totals** are tested against a list of primes and against single requests: on every line
  at small limits, and on some of the lines up to 10^12, in test/tables.py. That also counts the
  semiprimes, and tries a reader that goes and writes that fail. A run only checks its last number.
- **A range's totals** are tested against its own primes: every range up to 50 in a few classes,
  generated ones up to 20,000, and narrow ones at 10^12, in test/ranges.py. That also adds up ranges
  that meet, and measures their memory.
- **No sum outgrows its bound.** Wherever a total, a plane, a tally or a 16-bit count could overflow,
  that's checked, and would stop the program with no answer rather than wrap. The tests try the
  places with the least room:
  - test/edges.stet finds the limits where the method, the width, the wheel or the size of the pieces
    changes, and checks that the totals on the two sides agree. It goes to 3 × 10^13 at every power
    and to 10^18 at the first, and less far for the sieve, for one class, for a list
    and for a table.
  - slow/largest.sh adds every change of the sweep's width up to 10^18, and of the sieve's up to 10^14.
    The gate doesn't run it.
  - Other tests compare the sweep's real sums with the proved bound at small limits, and fill the
    planes and the 16-bit counts at the largest.
- **The classes add up to the unrestricted total.** That's tested, and checked on every run that lists
  the classes, against a total that's worked out separately.
- **Lines are handed over within about a second.** From a limit of 2^28 up, each is written before the
  next total starts. Below that, they go in batches that are sized from the limit, and were measured
  at under 50 ms on a busy machine. test/slow_lists.py tries a real file, a reader that goes and
  writes that fail.
- **The calculated need covers the memory really used.** test/memory.py measures the peak of the built
  program, at the least allowance and at the advised one, where a list switches from the sieve to the
  sweep, and for tables. The need is the size of the tables, with those of four cores, plus 16 MiB for
  everything else. A list that goes a class at a time can take all but 2 MiB of that.
- **More cores fit too.** test/many_cores.py has strace tell the program that it has 256, and is
  skipped where strace can't. Those threads have only been measured taking turns on four real cores.
