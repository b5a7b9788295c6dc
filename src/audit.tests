import ./recording { Sample, ms, run_of, sampled }

// Audits a sound profile after one function's record was changed.
fn gaps_after(name: Str, damage: fn(edit Function)) -> List<(Text, Gap)> {
  var functions = copy run_of(["main 1 10", "main a b a 1 40", "main a b leaf 2 50"]).functions
  for edit function in functions {
    if function.site.name == name { damage(edit function) }
  }

  run = Profile.of(functions)
  flaws(run).map(flaw => (copy run.functions[flaw.position].site.name, flaw.gap))
}

test "what cProfile would record has no flaws" (samples: List<Sample>) {
  expect flaws(sampled(samples)) == []
}

test "a cumulative time that's too long or too short is found" {
  expect gaps_after("main", main => { main.times.cumulative += 30 * ms })
    == [("main", :missing_time(30 * ms))]
  expect gaps_after("main", main => { main.times.cumulative -= 30 * ms })
    == [("main", :excess_time(30 * ms))]
  expect gaps_after("b", b => { b.times.cumulative += 30 * ms }) == [("b", :missing_time(30 * ms))]
  expect gaps_after("a", a => { a.times.cumulative = 10 * ms }) == [("a", :excess_time(30 * ms))]
}

test "callers that disagree with a function's record are found" {
  expect gaps_after("leaf", leaf => { leaf.calls = 1 }) == [("leaf", :extra_calls(1))]
  expect gaps_after("leaf", leaf => { leaf.times.own = 20 * ms })
    == [("leaf", :callers_disagree(30 * ms))]
}

test "a gap of a millisecond is let go" {
  expect gaps_after("main", main => { main.times.cumulative += ms }) == []
}
