import random
import ./jobs { Routine, run_of_job }
import ./recording { Sample, edited, ms, run_of, sampled, with_each, without_caller_times }

// Audits a sound profile after one function's record was changed.
fn gaps_in(sound: Profile, name: Str, damage: fn(edit Function)) -> List<(Text, Gap)> {
  run = with_each(sound, function => {
    if function.site.name == name { damage(edit function) }
  })

  flaws(run).map(
    flaw => (flaw.position.map(at => copy run.functions[at].site.name) else "the run", flaw.gap)
  )
}

fn gaps_after(name: Str, damage: fn(edit Function)) -> List<(Text, Gap)> {
  gaps_in(run_of(["main 1 10", "main a b a 1 40", "main a b leaf 2 50"]), name, damage)
}

test "what cProfile would record has no flaws" (samples: List<Sample>) {
  expect flaws(sampled(samples)) == []
  expect flaws(without_caller_times(sampled(samples))) == []
}

test "a cumulative time that's too long or too short is found" {
  expect gaps_after("main", main => { main.times.cumulative += 30 * ms })
    == [("main", :missing_time(30 * ms))]
  expect gaps_after("main", main => { main.times.cumulative -= 30 * ms })
    == [("main", :less_than_parts(30 * ms))]
  expect gaps_after("b", b => { b.times.cumulative += 30 * ms }) == [("b", :missing_time(30 * ms))]
  expect gaps_after("a", a => { a.times.cumulative = 10 * ms })
    == [("a", :less_than_parts(30 * ms))]
}

test "callers that disagree with a function's record are found" {
  expect gaps_after("leaf", leaf => { leaf.calls = 1 }) == [("leaf", :extra_calls(1))]
  expect gaps_after("leaf", leaf => { leaf.times.own = 20 * ms })
    == [("leaf", :callers_disagree(30 * ms))]
}

test "a gap of a millisecond is let go" {
  expect gaps_after("main", main => { main.times.cumulative += ms }) == []
}

test "a gap is let go up to half a percent of the run, or a millisecond, and no further" {
  (scale, limit) = each((1000, 500 * ms), (1, ms))
  run = run_of(["main 1 {40 * scale}", "main a 1 {20 * scale}", "main a leaf 2 {40 * scale}"])
  gap = each(limit, limit + 1)
  count = if gap > limit { 1 } else { 0 }
  expect gaps_in(run, "a", a => { a.times.cumulative += gap })
    == List.filled(count, ("a", Gap.missing_time(gap)))
  expect gaps_in(run, "a", a => { a.times.cumulative -= gap })
    == List.filled(count, ("a", Gap.less_than_parts(gap)))
  expect gaps_in(run, "leaf", leaf => { leaf.times.cumulative -= gap })
    == List.filled(count, ("leaf", Gap.less_than_parts(gap)))

  change = each(gap, -gap)
  expect gaps_in(run, "a", a => {
    a.callers[0].times = profile.Times { own: a.times.own + change, cumulative: a.times.cumulative }
  }) == List.filled(count, ("a", Gap.callers_disagree(gap)))
}

test "the worst gap comes first" {
  run = edited(run_of(["main a 1 100", "main b 1 100", "main c 1 100"]), functions => {
    for position, gap in [0, 20, 30, 10] { functions[position].times.cumulative -= gap * ms }
  })

  expect flaws(run).filter_map(flaw => flaw.position) == [2, 1, 3]
}

test "time that's missing or extra is found even if callers were only counted" {
  run = without_caller_times(run_of(["main 1 10", "main a 1 40", "main a leaf 2 50"]))
  (gap, count) = each((ms, 0), (ms + 1, 1))
  expect gaps_in(run, "main", main => { main.times.cumulative += gap })
    == List.filled(count, ("the run", Gap.missing_time(gap)))
  expect gaps_in(run, "leaf", leaf => { leaf.times.cumulative = 100 * ms + gap })
    == List.filled(count, ("the run", Gap.missing_time(gap)))
  expect gaps_in(run, "leaf", leaf => {
    leaf.times = profile.Times { own: 50 * ms + gap, cumulative: 50 * ms + gap }
  }) == List.filled(count, ("the run", Gap.less_than_parts(gap)))
}

test "gaps that are each too small to report can't add up unnoticed" {
  lines = List.filled_by(50, n => "main f{n} 1 20")
  (change, gap) =
    each((-4 * ms, Gap.missing_time(200 * ms)), (4 * ms, Gap.less_than_parts(200 * ms)))
  run = edited(run_of(lines), functions => {
    for edit function in functions[1..] { function.times.own += change }
  })

  expect flaws(run) == [Flaw { position: none, gap }]
}

test "a recursion that took less than its parts is found" {
  run = edited(run_of(["main a b a 1 40", "main a b leaf 1 500"]), functions => {
    for edit function in functions[1..3] { function.times.cumulative = 100 * ms }
  })

  expect flaws(run).map(flaw => flaw.gap) == [:less_than_parts(340 * ms)]
}

test "a flaw in one function's record doesn't hide another's imbalance" {
  run = edited(run_of(["main a 2 100", "main b 1 100"]), functions => {
    functions[1].calls = 1
    functions[2].times.cumulative += 30 * ms
  })

  expect flaws(run) == [
    Flaw { position: 2, gap: :missing_time(30 * ms) },
    Flaw { position: 1, gap: :extra_calls(1) },
  ]
}

test "damage that fails several checks gets the gap of the first" {
  // The record alone is 30 ms short, and with the call to leaf it would be 80 ms.
  lone = run_of(["main a 1 40", "main a leaf 1 50"])
  expect gaps_in(lone, "a", a => { a.times.cumulative = 10 * ms })
    == [("a", :less_than_parts(30 * ms))]

  // The cycle as a whole is 10 ms short, and b alone would be 400 ms.
  cycle = run_of(["main a 1 40", "main a b a 1 0", "main a b leaf 1 500"])
  run = edited(cycle, functions => {
    functions[1].times.cumulative = 430 * ms
    functions[2].times.cumulative = 100 * ms
  })

  expect flaws(run) == [Flaw { position: 1, gap: :less_than_parts(10 * ms) }]
}

// Gives each function in turn a cumulative time that's just too short.
test "a function that took less than its own time and its calls out of its recursion is found" (
  seed: u32,
  untimed: List<Routine>,
) {
  var rng = random.new(seed)
  sound = run_of_job(jobs.tangled_job(edit rng), each(List<Routine>(), copy untimed))
  expect flaws(sound) == []

  roots = sound.cycle_roots()
  for position, function in sound.functions {
    var parts: Int = function.times.own
    for at, callee in sound.functions {
      for caller in callee.callers.filter(caller => caller.position == position) {
        if roots[at] != roots[position] { parts += caller.times?.cumulative else 0 }
      }
    }

    too_short = parts - max(sound.total / 200, ms) - 1
    if too_short < 0 { continue }
    run = edited(sound, functions => { functions[position].times.cumulative = too_short })
    expect flaws(run) != []
  }
}
