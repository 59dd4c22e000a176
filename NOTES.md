# Notes

## Open questions
- Does rule 7's "all at once" have to cover the primes below a small A? With many classes and A - 1
  below 2^28, they're totalled a class at a time even with the advised allowance. That's quick next
  to the sweep up to LIMIT, and sweeping them too would raise the advice by up to 128 MiB.

## Rules that must always hold
1. The total that I get is exact: each prime in my range and my class counts once, also when it's at
   either end, and nothing else does. Without `--from`, my range is all up to and including my limit.
2. No total overflows, however large my limit and my power are.
3. The totals of all the remainder classes add up to the unrestricted total.
4. A division by a reciprocal gives just what a real division would.
5. A run never takes more memory than I allowed, and what it takes grows no faster than the limit's
   square root. A table's need covers its check and its printing, and may also grow with the modulus.
6. If my request doesn't fit, I'm told how much it needs before any work is done, and allowing that
   much is enough.
7. If I use the allowance that the advice names, my list is worked out all at once and within it.
   With a mebibyte less, it isn't worked out all at once.
8. A refused request works nothing out and prints nothing on standard output.
9. I only see an `all` line once the classes were found to add up to the separately worked total.
10. A table has each quotient exactly once, in order, and each total in it is just what I'd get by
    asking for that quotient as my limit.
11. On every line of a table that shows all the classes, they add up to the last number.
12. I only see a table's line for the limit once its last number was found to equal the separately
    worked total.
13. The totals from A to B and from B + 1 to C add up to the total from A to C.

## Other rules
- A remainder that isn't below the modulus is refused, and not reduced.
- A class whose members share a factor holds at most one prime, so it needs no tables at any limit.
- A list of classes is refused before its first line, with the need of its largest part.
- A request's need is that of the sweep or the sieve, whichever is less. If only the sieve fits, it's
  used, and a list then goes a class at a time. So a larger allowance can make a run much quicker.
- A list is advised of the least whole number of mebibytes that has it worked out all at once: after
  its refusal, if that's above the refusal's amount, or before its first class, if it's admitted and
  only lacks the memory. Advice is one line on standard error, and changes nothing else.
- A range needs what the larger of its ends does, LIMIT or A - 1, plus the other's tables up to
  128 MiB, since the heap may keep what that has freed. If only one end can be swept within the
  allowance, LIMIT comes first. An A of 0, 1 or 2 needs nothing more, and is refused and advised just
  as if there were no `--from`.
- A range's list can go all at once just when LIMIT's can, and its advice covers both ends, apart
  from a small A with too many classes for a sweep of its own, as in the open question.
- `--from` with `--quotients` is reported before any mistake in A.
- A list's finished line reaches a file or a pipe within about a second, however long the next class
  takes. Quick lines are written in batches, so that millions of them stay quick.
- A list ends at the first batch that can't be written. It only finds that its reader has gone when
  it next writes, so it finishes the class that it's on.
- A table is never advised, whether it's refused or admitted.
- A table ends at the first batch of lines that can't be written. It's worked out before its first
  line, so it only finds then that a write fails or that its reader has gone.
- A table for a limit of 0 prints nothing, but like any request it's refused below 16 MiB.
- The allowance isn't compared with what the machine has, so a request is accepted or refused alike
  everywhere. If the machine runs out first, the program says so and exits with 102, unless the
  system kills it.
