# Notes

## Open questions
SPEC.md is a short brief, so these are decisions that its owner may want to change.
- **Does the "table of distinct quotients" need a stored row for each large quotient?** We took it
  not to. For few classes, the large quotients' totals are kept as one signed sum, and the small
  quotients' table is held a segment at a time. It still totals only quotients, sieves nothing above
  the limit's square root, and removes one small prime at a time. Large moduli use a stored table.
- **How small is "a small power"?** 0 to 16, which 1,088 bits hold at any limit. Power 0 counts.
- **How far does "trillions" go?** A limit or a modulus may be up to 10^18, so that the indexes and
  quotients fit in one machine word.
- **Who sets the memory allowance?** The user does, with `--memory`. It's 1 GiB otherwise, whatever
  the machine has, so that a request is accepted or refused alike everywhere.
- **Should a slow list show each line as soon as it's known?** To a file or a pipe, lines are held
  until a buffer fills. So a list that goes a class at a time can be silent for minutes, loses those
  lines if it's stopped, and works on after its disk is full. Writing each line at once would cure
  that, but slow down a list of millions of quick lines.
- **Which need should a refused list be told?** It's told the least, which may only allow a class at a
  time: `1e12 -m 1009` asks for 36 MiB and takes 75 s, but takes 1.3 s with 207 MiB. It could be
  told both.

## Rules that must always hold
1. The total that I get is exact: each prime up to and including my limit, in my class, counts once,
   and nothing else does.
2. No total overflows, however large my limit and my power are.
3. The totals of all the remainder classes add up to the unrestricted total.
4. A division by a reciprocal gives just what a real division would.
5. A run never takes more memory than I allowed, and what it takes grows no faster than the limit's
   square root.
6. If my request doesn't fit, I'm told how much it needs before any work is done, and allowing that
   much is enough.

## Other rules
- A remainder that isn't below the modulus is refused, and not reduced.
- A class whose members share a factor holds at most one prime, so it needs no tables at any limit.
- A list of classes is refused before its first line, with the need of its largest part.
- A request's need is that of the sweep or the sieve, whichever is less. If only the sieve fits, it's
  used, and a list then goes a class at a time. So a larger allowance can make a run much quicker.
- The allowance isn't compared with what the machine has. If the machine runs out first, the program
  says so and exits with 102, unless the system kills it.
