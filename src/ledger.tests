import ./comparison { Comparison }
import ./jobs { Moment, Routine, is_mine, run_of_job, true_times }
import ./naming { name_of_match }
import ./recording { ms, run_of, without_caller_times, without_callers }

// The user's file is job.py.
fn ledger_of(run: Profile) -> Ledger { of_both(Comparison(run, run), Set.of(["job.py"])).1 }

// Parts are named as `jobs.true_part` names them.
fn charges_of(recorded: Profile) -> Map<Text, Charge> {
  compared = Comparison(recorded, recorded)
  ledger = ledger_of(recorded)
  var charges: Map<Text, Charge> = Map.of_pairs([("", ledger.nobody)])
  for part, charge in ledger.parts {
    charges["{name_of_match(part.owner, compared)}>{name_of_match(part.callee, compared)}"] = charge
  }

  charges
}

// In milliseconds, with "~" before an estimate.
fn summary(run: Profile) -> Text {
  charges_of(run)
    .map((name, charge) => "{name} {if charge.is_estimated { "~" } else { "" }}{charge.time / ms}")
    .sorted()
    .join(", ")
    .trim()
}

test "a part has all the outside work below it, but not my functions that it calls back" {
  run = run_of([
    "main lib:sort:1 1 100",
    "main lib:sort:1 lib:compare:2 9 200",
    "main lib:sort:1 price 9 400",
    "main lib:sort:1 price lib:fetch:3 lib:compare:2 9 800",
  ])
  expect summary(run) == "0, main>sort 300, price>fetch 800"
  expect charges_of(run)["main>sort"].calls == 1
}

test "a decorator's own time is exact, however many of my functions go through it" {
  run = run_of([
    "lib:wrap:1 1 1",
    "lib:wrap:1 main lib:wrap:1 2 20",
    "lib:wrap:1 main lib:wrap:1 load lib:wrap:1 3 300",
    "lib:wrap:1 main lib:wrap:1 load lib:wrap:1 parse lib:clock:2 3 4000",
    "lib:wrap:1 lib:clock:2 1 0",
  ])
  expect summary(run) == "1, load>wrap 300, main>wrap 20, parse>clock 4000"
}

test "an outside recursion that none of my functions called is counted once" {
  run = run_of([
    "lib:a:1 lib:b:2 lib:a:1 lib:c:3 1 100",
    "lib:b:2 lib:b:2 1 20",
    "main lib:b:2 lib:a:1 1 3",
  ])
  expect summary(run) == "120, main>b 3"
}

test "further time is shared by calls, however long my functions took when they were called back" {
  run = run_of([
    "main lib:wrap:1 1 7",
    "main lib:wrap:1 lib:log:2 1 100",
    "main lib:wrap:1 load lib:wrap:1 9 0",
    "main lib:wrap:1 load lib:wrap:1 lib:log:2 9 900",
    "main lib:wrap:1 load lib:wrap:1 parse 9 {each(0, 60_000)}",
  ])
  expect summary(run) == "0, load>wrap ~900, main>wrap ~107"
}

test "no call gets more than it waited, and the others share what it can't take" {
  run = run_of([
    "quick lib:import:1 100 0",
    "quick lib:import:1 lib:find:2 100 20",
    "a lib:import:1 lib:chart:3 1 4000",
    "a lib:import:1 <module> 1 9000",
    "b lib:import:1 3 0",
    "b lib:import:1 <module> 3 9000",
  ])
  expect summary(run) == "0, a>import ~1000, b>import ~3000, quick>import ~20"
}

test "a share of a share is an estimate, and so is a share of nothing" {
  run = run_of([
    "a lib:outer:1 lib:inner:2 lib:work:3 1 100",
    "b lib:outer:1 lib:inner:2 lib:work:3 1 300",
    "c lib:inner:2 price 1 0",
    "d lib:work:3 1 50",
  ])
  expect summary(run) == "0, a>outer ~100, b>outer ~300, c>inner ~0, d>work 50"
}

test "no share goes to none if my top level spans the run, whatever started it" {
  start = each("lib:exec:1", "lib:run:2 lib:exec:1", "lib:exec:1 lib:run:2 lib:exec:1")
  run = run_of([
    "{start} 1 100",
    "{start} <module> 1 3000",
    "{start} <module> lib:import:3 lib:exec:1 lib:chart:4 1 2000",
  ])
  charges = charges_of(run)
  expect charges["<module>>import"].time >= 2000 * ms and charges[""].time <= 100 * ms
}

test "none gets no more than the time that my longest function leaves" {
  run = run_of([
    "lib:exec:1 lib:setup:2 1 1000",
    "lib:exec:1 main 1 60000",
    "lib:exec:1 main lib:exec:1 lib:chart:4 1 2000",
  ])
  expect summary(run) == "~1000, main>exec ~2000"
}

test "callers that weren't timed share by their calls, unless there's only one way" {
  run = without_caller_times(run_of([
    "main a lib:fetch:1 3 100",
    "main b lib:fetch:1 1 300",
    "main b lib:log:2 lib:emit:3 1 50",
  ]))
  expect summary(run) == "0, a>fetch ~300, b>fetch ~100, b>log 50"
  expect charges_of(run)["a>fetch"].calls == 3
}

test "where callers weren't timed, no share goes to none if my top level spans the run" {
  run = without_caller_times(run_of([
    "lib:exec:1 <module> 1 3000",
    "lib:exec:1 <module> lib:import:3 lib:exec:1 lib:chart:4 1 2000",
  ]))
  expect summary(run) == "~0, <module>>import ~2000"
}

test "without callers' records, outside time only goes to none if my functions never waited" {
  waited = ledger_of(without_callers(run_of(["main lib:a:1 1 100"])))
  expect waited.lacks_callers and waited.nobody.time == 0

  alone = ledger_of(without_callers(run_of(["main 1 5", "lib:a:1 lib:b:2 1 100"])))
  expect not alone.lacks_callers and alone.nobody == Charge { time: 100 * ms }
}

test "no time is charged twice or dropped, and what isn't an estimate is true" (
  job: List<Moment>,
  untimed: List<Routine>,
) {
  run = run_of_job(job, each(List<Routine>(), copy untimed, copy Routine.all))
  charges = charges_of(run)
  truth = true_times(job)
  own = run.functions.sum(function => if is_mine(function.site) { function.times.own } else { 0 })
  expect own + charges.values().sum(charge => charge.time) == truth.values().sum()
  for name, charge in charges {
    expect charge.is_estimated or charge.time == (truth.get(name) else 0)
  }

  for name, _ in truth { expect name.ends_with(">") or charges.has(name) }
}

// The functions that a call to this outside one can reach without going through the user's code.
fn below(run: Profile, start: Size) -> Set<Size> {
  var found = Set.of([start])
  for _ in run.functions {
    for position, function in run.functions {
      for caller in function.callers {
        if found.has(caller.position) and not is_mine(run.functions[caller.position].site) {
          found.add(position)
        }
      }
    }
  }

  found
}

// A slow model of which parts may have a share, from README.md's account of `[estimated]`: those
// that reach an outside function which leads back to the user's code, is reached in several ways,
// and calls further outside code.
fn sharers(run: Profile) -> Set<Text> {
  var ways = List.filled(run.functions.size, Set<Text>())
  for position, function in run.functions {
    if is_mine(function.site) { continue }
    var names = function.callers
      .filter(caller => is_mine(run.functions[caller.position].site))
      .map(caller => "{run.functions[caller.position].site.name}>{function.site.name}")
    if function.top_level_calls() > 0 { names.push("") }
    for reached in below(run, position) { ways[reached].extend(names) }
  }

  var found = Set<Text>()
  for position, function in run.functions {
    leads_back = below(run, position).any(at => is_mine(run.functions[at].site))
    calls_further = run.functions.any(callee => {
      not is_mine(callee.site) and callee.callers.any(caller => caller.position == position)
    })

    if not is_mine(function.site) and leads_back and calls_further and ways[position].size > 1 {
      found.add_all(ways[position])
    }
  }

  found
}

test "the estimates are just the parts whose time a profile doesn't settle" (job: List<Moment>) {
  // Nothing is marked for a share of no time, so here every call takes some.
  var busy = List<Moment>()
  for moment in job.first_items(6) {
    for depth in 1..=min(moment.stack.size, 6) {
      busy.push(Moment { ..moment, stack: moment.stack[..depth], own: max(moment.own, 1) })
    }
  }

  run = run_of_job(busy)
  expect Set.of(charges_of(run).filter((_, charge) => charge.is_estimated).keys()) == sharers(run)
}
