# prime-totals

Counts the primes up to a limit, or adds up their powers, exactly and without listing them. It's for
reference answers far beyond an ordinary sieve.

Build it with `stet release -o out/prime-totals`, and then, in out/:

    $ ./prime-totals 1e13                               # how many primes there are up to 10^13
    346065536839
    $ ./prime-totals 1e12 --power 1                     # the sum of those up to 10^12
    18435588552550705911377
    $ ./prime-totals 10^12 --remainder 1 --modulus 4    # one remainder class
    18803924340
    $ ./prime-totals 100 --modulus 4                    # every class, and their sum
    0 0
    1 11
    2 1
    3 13
    all 25
    $ ./prime-totals 1e16 -r 1 -m 1e9
    prime-totals: this needs 2420 MiB of memory, but the allowance is 1024 MiB. To run it, add --memory 2420M

| Argument | What it means |
|-|-|
| `LIMIT` | The largest number to include, from 0 to 10^18, as in `1000000`, `1_000_000`, `1e6` or `10^6` |
| `-p`, `--power K` | Add up the primes' Kth powers, for K from 0 to 16. The default, 0, counts them |
| `-m`, `--modulus M` | From 1 to 10^18. By itself it lists every class |
| `-r`, `--remainder R` | Only take the primes that leave R when divided by M. R is below M |
| `--memory SIZE` | The allowance, such as `512M` or `8G`, in powers of 1,024. The default is `1G` |

It exits with 1 if the request doesn't fit the allowance, and with 2 for a mistake in the command
line. It uses every core that the allowance has room for, which is at least four, unless
`STET_CORES` gives a lower number. On four cores of an EPYC:

| Request | Time | Memory needed | Memory used |
|-|-:|-:|-:|
| `1e13` | 0.01 s | 21 MiB | 8 MiB |
| `1e15` | 0.08 s | 28 MiB | 15 MiB |
| `1e18` | 6 s | 222 MiB | 180 MiB |
| `1e14 -p 1` | 0.03 s | 23 MiB | 9 MiB |
| `1e14 -r 1 -m 4` | 0.04 s | 23 MiB | 10 MiB |
| `1e13 -p 8` | 0.04 s | 23 MiB | 9 MiB |
| `1e13 -p 16` | 0.1 s | 25 MiB | 13 MiB |
| `1e12 -m 101` | 0.04 s | 27 MiB | 14 MiB |
| `1e13 -r 1 -m 1000003` | 0.2 s | 92 MiB | 72 MiB |

## How it works
It keeps totals only for the distinct values of the limit divided by a whole number, and removes
composites from them one small prime at a time. There are two forms of that, with the same answers:
- **The sweep** serves a modulus with up to 128 classes that can hold many primes, and lists of every
  class up to a size that grows with the limit. It keeps the large quotients' totals as one signed
  sum, and sieves the table of small quotients a segment at a time, for all classes at once. The top
  of src/sweep/sweep.stet has the method.
- **The sieve** serves larger moduli and tiny limits, and takes a run for each class of a list. It
  keeps a row for each large quotient, in just the class that's needed, so neither time nor memory
  grows with the number of classes. The top of src/sieve.stet has the method.

## What's proved
- The chosen width holds any sum of up to R × LIMIT powers of numbers up to LIMIT, where R is 3 for
  the sieve and 16 × (K + 1)! for the sweep. The half width does the same for the limit's square root,
  with R = 3. That the program only forms such sums isn't proved, so wherever a total could overflow,
  that's also checked, and stops the program rather than wrap.
- Dividing by an integer reciprocal gives the true quotient. The sweep's divisions in floating point
  are only tested.
- A request or a list is refused just when its calculated need is above the allowance, the refusal
  gives that need rounded up to a mebibyte, and no total is started for one that wasn't admitted.
- The number of cores that's worked out for a sweep keeps its calculated need within the allowance.

## What's only tested, or checked as it runs
- **The totals** are tested against a list of primes, the textbook form of the method, and published
  values up to 10^18. The sweep and the sieve are also tested against each other. The multiword and
  modular arithmetic are tested against exact arithmetic, and the floating-point divisions against
  integer ones, on both sides of a multiple.
- **The classes add up to the unrestricted total.** That's tested, and checked on every run that lists
  the classes, against a total that's worked out separately.
- **The calculated need covers the memory really used.** test/memory.py measures the peak of the built
  program. The need is the size of the tables, with those of four cores, plus 16 MiB for everything
  else.
