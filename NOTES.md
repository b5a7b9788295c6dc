# Notes

## Open questions about the spec
- **What is "the real difference"?** A profile has no wall clock. We take a run's time to be the sum
  of its functions' own times, as pstats prints it, unless its outermost calls took longer than
  that. Then the longer time counts, and the gap is unexplained.
- **What if the times don't add up?** Real profiles often don't, since cProfile keeps only one of
  two functions that share a file, a line and a name. So that's a warning in the report. Only numbers
  that can't be times or counts get a profile refused.

## Rules that must always hold
1. The slowdowns, the speedups and the unexplained remainder add up to the real difference.
2. No time is counted twice, however functions recurse. Mutually recursive functions are one group.
3. A function that only moved in its file is never blamed as new work.
4. A match that's a guess is marked, and so is a share that's an estimate.
5. A helper that got slower ranks ahead of the callers that only waited for it.
6. A function that's called just as often as before is never said to be called more, and one whose
   calls cost the same is never said to cost more.
7. A damaged profile is refused or warned about, and never passed off as sound.
