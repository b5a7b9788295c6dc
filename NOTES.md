# Notes

## Open questions about the spec
There are none.

## Rules that must always hold
1. Every form of the report adds up to the real difference, exactly as it's printed: the slowdowns, the
   speedups and the unexplained remainder; YOUR CODE by itself; and the brief form's entries and
   "everything else". Nothing under NOT RANKED is counted a second time.
2. No time is counted twice, however functions recurse. Mutually recursive functions are one group.
3. A function that only moved in its file, or stayed put, is never blamed as new work, even when
   namesakes come or go.
4. A match that's a guess is marked, and so is a share that's an estimate. With sound profiles, a charge or
   a part that has neither mark is exactly what happened.
5. A helper that got slower ranks ahead of the callers that only waited for it. That covers YOUR CODE,
   estimates included. It's about one change, with jitter.
6. A function that's called just as often as before is never said to be called more, and one whose
   average call costs the same is never said to cost more.
7. A damaged profile is refused or warned about, and never passed off as sound. A function that took less
   time in all than its own time and its timed calls out of its recursion always gets a warning, in both
   forms. A sound profile never gets one.
8. No recursion hides the function that slowed most. If it slowed by more than the noise, the report
   names it, or else every slowdown shown is at least as large, whatever `--top` is. If several tie for
   that, one of them is enough. That covers `--brief`, but with `--mine` it needn't name a library's function.
9. With `--mine`, each moment of a run is charged to the innermost of the user's functions then running,
   or to none. No time is charged twice or dropped, however their code and outside code call each other,
   and no charge is negative.
10. A change in one of the user's functions moves no other charge, nor what's charged to none.
    - That holds for sound profiles whose callers are timed, if the same calls were made and just that
      function got slower or faster, in its own time or in outside work that isn't shared. Slight changes
      in other times or counts only move the others slightly.
    - Adding or dropping a callback moves no share of outside time that both runs spent, as far as the
      waits allow.
11. An entry has the same rank, figure, label and reason in the brief form as in the full report.

## Other rules

### Profiles
- A run's time is the sum of its functions' own times, as pstats prints it, unless its outermost calls took
  longer than that. Then the longer time counts, and the gap is unexplained. A function that has callers
  only counts as outermost if it was entered once, apart from recursion, since threads can make its calls'
  times overlap.
- A profile is refused if it's empty, has a negative time or count, names a caller that it has no record
  of, or has times that add up to over 31 years.
- The gap that CHECKS lets go doesn't depend on `--noise`. It also applies to the run as a whole, so small
  gaps can't pile up.
- A profile that records no callers doesn't count as damaged, so the brief form has no line about it. If one
  of the user's functions waited for something in it, every figure in YOUR CODE but an own time is an estimate.

### Matching
- A tie between files whose paths end alike is settled by a function that only two of them have, if those
  two may be matched at all. Files that stay unmatched make the functions whose names they share uncertain.
- Namesakes are told apart in these steps. A time is *kept* if it's within a quarter, or within 0.5% of the
  longer run or 1 ms.
  1. One that only one run has is named alone if the others kept their lines, callers and times, and its own
     time is further from each of theirs than that moved.
  2. Otherwise they're paired by their callers and callees, and then in order. They're taken to have traded
     places if that brings their times over twice as close, and fits their counts and costs per call at least
     as well. Those that can't be paired one for one are left over.
  3. If none is left over, the pairs whose times weren't kept are undone if one's earlier time is within a
     twentieth of another's later time, since one may have come and one gone. They stand if they kept their
     lines and callers, or kept callers and callees that tell them apart.
  4. If some are left over, the pairs whose times weren't kept are undone. If there's just one, it stands if
     the leftovers' calls cost under a twentieth of its.
  5. Any other pair is undone if a namesake that's now unpaired is nearer in time. On a tie it only stands if
     it kept its line.
  6. The unpaired ones are compared as one, if both runs have some. So a new namesake with the same callers,
     callees and time as one that stayed put is compared as one with it.
- These matches are uncertain:
  - All those between files whose paths differ.
  - Namesakes, unless they all kept their lines. Even then they're uncertain if their times suggest a trade,
    and a cost per call moved by over a quarter.
  - A lambda or a comprehension whose line changed, and every one of them if either profile lost time.
  - A function whose line changed, if all its callers did too, or a later function in its file kept its line.
  - Generated code in `<string>`, such as a dataclass's `__init__`, since several functions may share its record.

### The report
- A finding gives the larger reason for its change, or both if each is over a quarter higher in the
  slower run. The calls that one run had over the other are priced at that run's average.
- Only slowdowns are traced. Each fork shows up to three callers, and after the first, only those with
  a twentieth of the slowdown.
- The left column gets a line for rounding if it needs one. Indented figures are rounded one by one.
- NOT RANKED has the members that slowed, then those that sped up, and then the namesakes, each with the
  largest first. `--top` limits the whole section, even among members that tie.
  - In a group that's within the noise, a member is listed if it changed by more than the noise, or is a guess
    among namesakes and took longer than the noise.
  - In a recursion that's a speedup or is past `--top`, a member is listed if it slowed by more than the noise,
    and either fewer than `--top` slowdowns are shown or it grew by more than the last. A tie isn't enough.
- The brief form's "not ranked" line is left out with `--mine`, or if an entry names a function that slowed as
  much, or if there are entries and all are at least as large.

### `--mine`
- A path is compared with a profile's as it's spelled, so `./job.py` isn't `job.py`. Either kind of slash
  ends a folder's name. An empty path selects nothing, and neither does `~`, which is the file that a
  profile gives built-ins. Every path that selects nothing is named.
- If what's charged to none changed by more than the noise, a line suggests each file that isn't the user's and
  whose `<module>` spans either run, to within 0.5% or 1 ms. Paths that begin with `<` are skipped. The lines
  follow the report, with the earlier run's first, and name each path once.
- Entries and parts are shown if they changed by more than the noise, with the increases first. A part's counts
  are of its owner's own calls to that outside function.
- `--top` counts a list's increases and decreases together. Labels that tie are ordered byte by byte, and a
  function's own time has the label "its own time". A part counts as changed if its time did, whatever its
  calls did.
- Shared time is divided like this. Outside functions that recurse together, counting both runs' calls, share as
  one, and where callers were timed, an outside function's own time is exact and isn't shared.
  - What both runs spent is divided once, by the callers' number of calls. No caller gets more than the shorter
    of its two waits for that function's callees.
  - What one run spent beyond that, or doesn't fit in those waits, is divided in that run, also by calls and
    within the waits. It goes first to callers that only that run has, then to those that waited longer in it,
    and then to the rest.
  - If only one run has to share a function's time, as when a callback or a caller is new, the other's charges
    stay exact, and the callers keep what they had there.
  - Calls made with none of the user's functions running are taken to wait no longer than the longest of those
    leaves of the run. If that spans the run, to within 0.5% or 1 ms, they get nothing beyond what they have in a
    run that didn't have to share.
  - Where callers weren't timed and their counts changed, each run is divided by its own calls.
- `[estimated]` goes on everything that could have had a share of some time in either run, even if it got
  none, and on each line that sums such a figure, apart from "in all". If no time was shared, nothing is marked.
- Time that a profile lost inside outside code is still charged to the call that it was lost in, if that
  call was timed and can't lead back to the user's code.
