# Notes

## Open questions about the spec
- Should a new namesake be named alone if it has the same callers, callees and time as one that kept its line?
  It could just as well be the old one, moved, so rule 3 is kept and the two are compared as one.

## Rules that must always hold
1. The slowdowns, the speedups and the unexplained remainder add up to the real difference. Nothing
   under NOT RANKED is counted a second time.
2. No time is counted twice, however functions recurse. Mutually recursive functions are one group.
3. A function that only moved in its file, or stayed put, is never blamed as new work, even when
   namesakes come or go.
4. A match that's a guess is marked, and so is a share that's an estimate.
5. A helper that got slower ranks ahead of the callers that only waited for it. That covers YOUR CODE,
   estimates included. It's about one change, with jitter.
6. A function that's called just as often as before is never said to be called more, and one whose
   average call costs the same is never said to cost more.
7. A damaged profile is refused or warned about, and never passed off as sound. A function that took less
   time in all than its own time and its timed calls out of its recursion always gets a warning, in both
   forms. A sound profile never gets one.
8. No recursion hides the function that slowed most. If it slowed by more than the noise, the report
   names it, or else every slowdown shown is at least as large, whatever `--top` is. If several tie for
   that, one of them is enough. That covers `--brief`, but with `--mine` it needn't name a library's function.
9. With `--mine`, each moment of a run is charged to the innermost of the user's functions then running,
   or to none. No time is charged twice or dropped, however their code and outside code call each other.
   YOUR CODE adds up to the real difference by itself.
10. With sound profiles, a charge or a part that isn't marked as an estimate or a guess is exactly what
    happened. So one of the user's functions isn't blamed for waiting on another of theirs.
11. With sound profiles whose callers are timed, if the same calls were made and only one of the user's
    functions got slower or faster, in its own time or in outside work that isn't shared, YOUR CODE shows no
    change for any other, nor in what's charged to none. Slight changes in other times or counts only move
    the others slightly.
12. No charge is negative.
13. An entry has the same rank, figure, label and reason in the brief form as in the full report.
14. The brief form's entries and "everything else" add up exactly to the difference, as they're printed.
15. Adding or dropping a callback moves no share of outside time that both runs spent, as far as the waits
    allow.

## Other rules
- The real difference is between the runs' times. A run's time is the sum of its functions' own times, as
  pstats prints it, unless its outermost calls took longer than that. Then the longer time counts, and
  the gap is unexplained. A function that has callers only counts as outermost if it was entered once,
  apart from recursion, since threads can make its calls' times overlap.
- Times that don't add up get a warning, and not a refusal.
- A function that was renamed, or moved to another file, shows as one that's gone and one that's new.
- A file that only one run has is matched with the other's whose path ends most like it, and all its
  matches are uncertain. A tie is settled by a function that only two of the files have. If there's none,
  nothing is matched, and the functions whose names they share are uncertain.
- Paths whose endings share only the file's name are only matched if the files share a function's name, or
  neither has one, even to settle a tie. Names that begin with `<` or `__` don't count. Otherwise they're
  an unsettled tie.
- Namesakes in a file are paired by their callers and callees, and then in order. They're taken to have
  traded places if that brings their times over twice as close, and fits their counts and costs per
  call at least as well. If they can't be paired one for one, they're compared as one, and no reason
  is given for their change.
- A namesake that only one run has is named alone if the others kept their lines, callers and times, and
  its own time is further from each of theirs than that moved. A time is kept if it's within a quarter, or
  within 0.5% of the longer run or 1 ms.
- Otherwise the others are paired by their callers and callees. A pair is then compared as one with those
  that are left over if its time wasn't kept, or if one of them is nearer in time. On a tie it only stands
  if it kept its line. If just one pair's time changed, it stands if their calls cost under a twentieth of its.
- With as many namesakes in each run, those whose times changed are compared as one if one's earlier time
  is within a twentieth of another's later time, since one may have come and one gone. They stay paired
  if they kept their lines and callers, or kept callers and callees that tell them apart.
- Where namesakes may have traded places or workloads, the likelier is picked, and the reason that's given
  is true of that pairing. A trade that's picked is always marked as a guess.
- A switch of classes that the profiles can't tell from a move counts as a move.
- Namesakes are only certain if they all kept their lines. Even then they aren't if their times suggest
  a trade, and a cost per call moved by over a quarter.
- A lambda or a comprehension whose line changed is uncertain, and so is a function whose line and
  callers all changed, or whose line changed while a later function in its file kept its own.
- Generated code in `<string>`, such as a dataclass's `__init__`, is uncertain, since several functions
  may share its record. If either profile lost time, so is every lambda and comprehension.
- Functions that recurse in either run are a group in both. A group is ranked, and counted in ACCOUNT,
  by its net change, so one member's speedup can cancel another's slowdown.
- In a group that's within the noise, a member is listed as not ranked if it changed by more than the
  noise, or is a guess among namesakes and took longer than the noise.
- In a recursion that's a speedup or is past `--top`, a member is listed as not ranked if it slowed by
  more than the noise and would have been shown as a slowdown alone: fewer than `--top` are shown, or it
  grew by more than the last of them. A tie isn't enough.
- NOT RANKED has the members that slowed, then those that sped up, and then the namesakes, each with the
  largest first. `--top` limits the whole section, even among members that tie.
- A finding gives the larger reason for its change, or both if each is over a quarter higher in the
  slower run. The calls that one run had over the other are priced at that run's average.
- Only slowdowns are traced. Each fork shows up to three callers, and after the first, only those with
  a twentieth of the slowdown.
- The left column adds up exactly, with a line for rounding if it needs one. Indented figures are
  rounded one by one.
- A gap in a profile's times is let go up to 0.5% of that run, or 1 ms if that's more, whatever
  `--noise` says. The same limit applies to the run as a whole, so small gaps can't pile up.
- A profile is refused if it's empty, has a negative time or count, names a caller that it has no record
  of, or has times that add up to over 31 years.
- A `--mine` path is compared with a profile's as it's spelled, so `./job.py` isn't `job.py`. Either kind
  of slash ends a folder's name. An empty path selects nothing, and neither does `~`, which is the file
  that a profile gives built-ins. Every path that selects nothing is named.
- The lines that suggest a script for `--mine` follow the report, with the earlier run's first, and name
  each path once.
- In YOUR CODE, `--top` counts a list's increases and decreases together. Labels that tie are ordered
  byte by byte, and a function's own time has the label "its own time".
- `[estimated]` goes on everything that could have had a share of some time in either run, even if it got
  none, and on each line that sums such a figure, apart from "in all". "everything else" has it when an
  entry above it does. If no time was shared, nothing is marked.
- A part counts as changed if its time did, whatever its calls did.
- Time that a profile lost inside outside code is still charged to the call that it was lost in, if that
  call was timed and can't lead back to the user's code.
- If a profile records no callers, though one of the user's functions waited for something, its outside
  time is unexplained. Every figure but a function's own time is then an estimate.
- For rule 8, a brief form with no entries names the function that slowed most, if that's by more than the
  noise. It leaves out the rest of NOT RANKED, including the guesses among namesakes.
- A profile that records no callers doesn't count as damaged, so the brief form has no line about it.
