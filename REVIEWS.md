# Reviews

## 2027-01-09, at dd1ce76: no bug found

### What was tried
- **Totals.** About 44,000 random requests, with powers up to 16, moduli up to 10^18, one to four
  cores, and the least or the advised allowance. Many limits were next to a prime's power. None gave
  a wrong total, panicked or took more memory than it was allowed.
  - Ranges, lists and every line of tables, up to 2 × 10^7, against a plain sieve.
  - About 1,100 narrow ranges up to 3 × 10^16, and one at 10^18, against a primality test. Six of
    them were cut off at a minute on a busy machine.
  - 117 lists and single classes from 10^8 up, against a separate textbook program.
- **The command line.** About 70 odd ones, such as an empty, negative, repeated or overflowing A,
  `--from` with `--quotients`, and allowances from 0 to 2^63 - 1.
- **Output.** A pipe, a non-blocking pipe, a socket and a terminal whose reader waited for 200 s lost
  nothing and took no extra memory. A full or closed output exits with 101.
- **Memory.** Over 1,000 more requests at their least or advised allowance, with a search for the
  worst. Most were stopped after a few seconds, and eight of the closest ran for 280 s or more.

### For the owner to decide
README.md or NOTES.md names each of these gaps, so none is counted as a bug. Times are on four cores.

1. **Should a range that's allowed enough for its two runs be as quick as they are?** The ticket says
   that it may take about as long as them. With the default allowance, `1e13 -m 2297` and
   `8999999999999 -m 2297` take 12 s each. But `1e13 -m 2297 --from 9e12` had printed 1,212 of its
   2,298 lines after 400 s, so it takes about 13 minutes. It does advise `--memory 1035M`. With that
   it takes 23 s and peaks at 851 MiB, which the default of 1,024 would have held. The same extra
   128 MiB can refuse a range: `1e18 -p 2` needs 260 MiB, and with `--from 9e17` it needs 388.
2. **Should a list of many classes take minutes, with no warning?** No allowance makes these go all
   at once, so they get no advice. The first two were right, and the third passed its own check.

   | Request | Time | To compare |
   |-|-:|-|
   | `1e7 -m 1000003` | 132 s | A plain sieve in Python prints the same list in 0.5 s |
   | `1e9 -m 100003` | 116 s | The same takes 12 s |
   | `1e12 -p 1 -m 1009 --memory 16G` | 104 s | Without `-p 1` it takes 0.9 s, and with `-m 1000`, 2.3 s |
3. **Is 2 MiB enough to spare?** `3441012729371 -m 3e9 --memory 54M` reached 51.9 MiB, and had nearly
   stopped growing, in 16 minutes. That was the closest to its allowance of any run. The margin
   depends on what the heap keeps, so another machine or toolchain could use it up.
4. **NOTES.md's open question** cost little when tried. `1e12 -m 1009 --from 268435456` takes 2.2 s,
   about as long as its two runs, and with an A that's 1 higher it takes 1.1 s.
