# prime-totals

Counts the primes up to a limit, or adds up their powers, exactly and without listing them. It's for
reference answers far beyond an ordinary sieve.

Build it with `stet release -o out/prime-totals`, and then, in out/:

    $ ./prime-totals 1e13                               # how many primes there are up to 10^13
    346065536839
    $ ./prime-totals 1e12 --power 1                     # the sum of those up to 10^12
    18435588552550705911377
    $ ./prime-totals 10^12 --remainder 1 --modulus 4    # one remainder class
    18803924340
    $ ./prime-totals 100 --modulus 4                    # every class, and their sum
    0 0
    1 11
    2 1
    3 13
    all 25
    $ ./prime-totals 1e16
    prime-totals: this needs 1948 MiB of memory, but the allowance is 1024 MiB. To run it, add --memory 1948M

| Argument | What it means |
|-|-|
| `LIMIT` | The largest number to include, from 0 to 10^18, as in `1000000`, `1_000_000`, `1e6` or `10^6` |
| `-p`, `--power K` | Add up the primes' Kth powers, for K from 0 to 16. The default, 0, counts them |
| `-m`, `--modulus M` | From 1 to 10^18. By itself it lists every class, each of which takes a run's time |
| `-r`, `--remainder R` | Only take the primes that leave R when divided by M. R is below M |
| `--memory SIZE` | The allowance, such as `512M` or `8G`, in powers of 1,024. The default is `1G` |

It exits with 1 if the request doesn't fit the allowance, and with 2 for a mistake in the command
line. It uses every core, unless `STET_CORES` gives a lower number. On four cores of a Xeon:

| Request | Time | Memory needed |
|-|-:|-:|
| `1e12` | 0.1 s | 36 MiB |
| `1e13` | 0.3 s | 78 MiB |
| `1e13 -r 1 -m 4` | 0.4 s | 78 MiB |
| `1e13 -p 1` | 0.5 s | 90 MiB |
| `1e13 -p 3` | 0.9 s | 115 MiB |
| `1e13 -p 16` | 5 s | 274 MiB |
| `1e15` | 6 s | 627 MiB |
| `1e16` | 30 s | 1,948 MiB |

## How it works
It keeps a total for each distinct value of the limit divided by a whole number, and removes
composites from them one small prime at a time. Each large quotient is only ever needed in one class,
so neither time nor memory grows with the number of classes. The top of src/sieve.stet has the method.

## What's proved
- The chosen width holds any sum of up to 3 × LIMIT powers of numbers up to LIMIT, and the half width
  does the same for the limit's square root. That the sieve only forms such sums isn't proved, so
  every multiword operation also checks its carry, and stops the program rather than wrap.
- Dividing by a reciprocal gives the true quotient.
- A request is refused just when its calculated need is above the allowance, the refusal gives that
  need rounded up to a mebibyte, and no total is started for a request that wasn't admitted.

## What's only tested, or checked as it runs
- **The totals** are tested against a list of primes, the textbook form of the method, and published
  values up to 10^14, or 10^16 in slow/largest.sh. The multiword and modular arithmetic are tested
  against exact arithmetic.
- **The classes add up to the unrestricted total.** That's tested, and checked on every run that lists
  the classes, against a total that's worked out separately.
- **The calculated need covers the memory really used.** test/memory.py measures the peak of the built
  program. The need is the size of the tables, plus 16 MiB for everything else.
