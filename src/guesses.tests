// How the report shows namesakes, moved files and other matches that are guesses.
import ./main { brief, full_report }
import ./matching { Doubt }
import ./reading { line_after }
import ./recording { ms, run_of }
import ./report { report_of }

with main

// Marks

fn stacks_in(text: Str) -> List<Text> { text.split(',').map(stack => "{stack}") }

test "every kind of guess is marked and explained" {
  (doubt, before, after) = each(
    (Doubt.unnamed, "m <lambda>:3 1 100", "m <lambda>:4 1 900"),
    (:other_callers, "a f:3 1 100", "b f:4 1 900"),
    (:out_of_step, "m:9 f:3 1 100", "m:9 f:6 1 900"),
    (:other_path, "/41/a.py:f:3 1 100", "/42/a.py:f:3 1 900"),
    (:other_file, "/41/a.py:f:3 1 100", "/42/a.py:f:3 1 100, /lib/a.py:f:3 1 900"),
    (:shared_site, "m <string>:f:2 1 100", "m <string>:f:2 1 900"),
    (:namesakes, "m f:3 1 100, m f:5 1 1", "m f:4 1 900, m f:6 1 1"),
    (:pooled, "m f:3 1 100", "m f:3 1 900, m f:5 1 100"),
    (:unpaired, "a f:3 1 100", "a f:3 1 100, b f:5 1 900"),
  )
  report = report_of(stacks_in(before), stacks_in(after))
  expect report.lines().any(line => line.contains(" 1. ") and line.ends_with(" [uncertain match]"))
  expect report.contains("uncertain: {doubt.explanation}\n")
}

test "an uncertain match is marked, and is never called new" {
  report = report_of(["a f:10 1 5000"], ["a f:20 1 6000", "b f:10 1 500"])
  expect report.contains("1. f (job.py:20, was line 10) [uncertain match]\n")
  expect report.contains("2. f (job.py:10) [uncertain match]\n")
  expect report.contains("uncertain: the other run has functions of this name")
  expect not report.contains("new")
}

test "an uncertain speedup is marked, and is never called gone" {
  report = report_of(["a f:20 1 6000", "b f:10 1 500"], ["a f:10 1 5000"])
  expect report.contains("1. f (job.py:10, was line 20) [uncertain match]\n")
  expect line_after("2. f (job.py:10) [uncertain match]", report) == "only found in the earlier run"
}

test "an uncertain caller is marked at every level, and a certain one isn't" {
  report = report_of(["a:5 <lambda>:3 f 1 1000"], ["a:6 <lambda>:4 f 1 2000"])
  expect report.contains("1. f (job.py:1)\n")
  expect report.contains("  +1.000 s  <lambda> (job.py:4, was line 3) [uncertain match]\n")
  expect report.contains("    +1.000 s  a (job.py:6, was line 5)\n")

  higher = report_of(["<lambda>:3 a:5 f 1 1000"], ["<lambda>:4 a:6 f 1 2000"])
  expect higher.contains("    +1.000 s  <lambda> (job.py:4, was line 3) [uncertain match]\n")
}

test "a recursion is marked if any of its members is uncertain" {
  report = report_of(["f <lambda>:3 f 1 1000"], ["f <lambda>:4 f 1 2000"])
  expect report.contains("and 1 other in a recursion [has uncertain matches]\n")
  expect report_of(["f g <lambda>:3 f 1 1000"], ["f g <lambda>:4 f 1 2000"])
    .contains("and 2 others in a recursion [has uncertain matches]\n")
}

test "an uncertain member of a recursion is marked on its own line" {
  report = report_of(
    ["f <lambda>:3 f 1 1000", "f <lambda>:3 1 1000"],
    ["f <lambda>:4 f 1 3000", "f <lambda>:4 1 2000"],
  )
  expect report.contains("<lambda> (job.py:4, was line 3) [uncertain match]: costs more per call\n")
  expect report.contains("uncertain: it has no name of its own, and its line changed\n")
}

// Namesakes

test "a method that only moved isn't new, though a namesake took its line and its caller" {
  output = brief(
    ["main:6 __init__:2 1 1400", "main:6 checksum:4 1 100"],
    ["main:10 __init__:2 1 0", "main:10 build:9 __init__:5 1 1400", "main:10 checksum:7 1 500"],
  )
  expect output == """
     1.500 s  before
     1.900 s  after
    +0.400 s  difference (+26.7%)

    +0.400 s  1. checksum (job.py:7, was line 4): costs more per call
    +0.000 s  everything else

    """
}

test "in a file that wasn't edited, only a namesake that's really new is blamed" {
  before: List<Text> = ["main:16 run:2 1 1400", "main:16 load:8 1 600"]
  added: List<Text> = [
    "main:16 run:2 say:14 1 0",
    "main:16 run:5 1 0",
    "main:16 sync:15 load:11 1 250",
  ]
  expect brief(before, before + added) == """
     2.000 s  before
     2.250 s  after
    +0.250 s  difference (+12.5%)

    +0.250 s  1. load (job.py:11) [uncertain match]: only found in the later run
    +0.000 s  everything else

    """
}

test "namesakes that are compared as one get no reason, since their average call misleads" {
  alone: List<Text> = ["main f:2 100 1000"]
  joined: List<Text> = ["main f:2 1 5000", "main f:5 100 1000"]
  report = report_of(alone, joined)
  expect line_after("1. f (job.py:2,5, was line 2) [uncertain match]", report)
    == "took longer in all"
  expect report.contains("calls 100 -> 101, own time per call 10.000 ms -> 59.406 ms\n")
  expect not report.contains("from their cost")
  expect line_after("1. f (", report_of(joined, alone)) == "took less time in all"
}

test "namesakes that are compared as one are marked, though their total didn't change" {
  report = report_of(["m f:2 1 900"], ["m f:2 1 100", "m f:5 1 800"])
  expect line_after("NOT RANKED", report) == "f (job.py:2,5, was line 2) [uncertain match]"
}

test "a guess that namesakes traded places is marked, though it leaves nothing to rank" {
  report = report_of(["m f:2 1 1000", "m f:5 1 20000"], ["m f:2 1 20000", "m f:5 1 1000"])
  expect report.contains("0 slowdowns")
  expect report.contains("f (job.py:2, was line 5) [uncertain match]\n")
}

test "namesakes that came and went are compared as one, and those that traded aren't ranked" {
  before = run_of([
    "main:16 run:2 1 100",
    "main:16 run:5 1 1400",
    "main:16 load:11 1 1000",
    "main:16 load:14 1 5000",
  ])
  after = run_of([
    "main:16 run:5 1 1400",
    "main:16 run:8 1 3000",
    "main:16 load:11 1 5000",
    "main:16 load:14 1 1000",
  ])
  expect full_report(before, after) == """
     7.500 s  before
    10.400 s  after
    +2.900 s  difference (+38.7%)

              SLOWDOWNS
    +2.900 s  1. run (job.py:5,8, was line 2,5) [uncertain match]
                 took longer in all
                 calls 2 -> 2, own time per call 750.000 ms -> 2.200 s
                 uncertain: these functions share a name and can't be told apart, so they're compared as one
                 called from:
                   +2.900 s  main (job.py:16)

              ACCOUNT
    +2.900 s  1 slowdown
    +0.000 s  0 speedups
    +0.000 s  unexplained: changes within the noise threshold of 52.000 ms each
    +2.900 s  in all

              NOT RANKED
              load (job.py:11, was line 14) [uncertain match]
                 own time 5.000 s -> 5.000 s, but a namesake could be hiding its change
              load (job.py:14, was line 11) [uncertain match]
                 own time 1.000 s -> 1.000 s, but a namesake could be hiding its change

              CHECKS
              before: its times add up
              after: its times add up

    """
}

// Files that moved

test "a function in another checkout isn't new because a new library has a file of that name" {
  report = report_of(
    ["/41/utils.py:crunch:3 1 40000"],
    ["/42/utils.py:crunch:5 1 40000", "/lib/email/utils.py:formatdate:9 1 1000"],
  )
  expect report.contains("+1.000 s  1. formatdate (/lib/email/utils.py:9)\n")
  expect report.contains("0 speedups")
}

test "files that share only their name are matched just if they share a function too" {
  output = brief(
    ["41/job.py:main:1 41/job.py:crunch:3 1 900", "41/job.py:main:1 41/util.py:cached:1 1 100"],
    ["42/job.py:main:1 42/job.py:crunch:3 1 1700", "42/job.py:main:1 42/util.py:lookup:1 1 300"],
  )
  expect output == """
     1.000 s  before
     2.000 s  after
    +1.000 s  difference (+100.0%)

    +0.800 s  1. crunch (42/job.py:3, was 41/job.py:3) [uncertain match]: costs more per call
    +0.300 s  2. lookup (42/util.py:1): new: it didn't run before
    -0.100 s  everything else

    """
}
