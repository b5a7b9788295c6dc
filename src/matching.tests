import random
import ./recording { Sample, edited, run_of, sampled, with_each }

// Describes each match of a function that has this name, as in "10 -> 12 namesakes".
fn matches_of(name: Str, before_lines: [Text], after_lines: [Text]) -> List<Text> {
  before = run_of(before_lines)
  after = run_of(after_lines)
  match_runs(before, after)
    .filter_map(found => {
      before_sites = found.before.map(position => copy before.functions[position].site)
      after_sites = found.after.map(position => copy after.functions[position].site)
      if not (before_sites + after_sites)[0].name.starts_with(name) { return none }
      from = before_sites.map(site => "{site.line}").join(",")
      to = after_sites.map(site => "{site.line}").join(",")
      doubt = found.doubt?.name else ""
      "{"{from} -> {to} {doubt}".trim()}"
    })
    .sorted()
}

test "a function that moved is matched for certain" {
  expect matches_of("f", ["main f:10 1 5"], ["main f:90 1 5"]) == ["10 -> 90"]
}

test "a function in only one run is left alone" {
  expect matches_of("f", ["main f1:10 1 5"], ["main f2:10 1 5"]) == ["-> 10", "10 ->"]
  expect matches_of("f", ["main f:10 1 5"], ["main f:10 1 5", "main lib.py:f:10 1 5"])
    == ["-> 10", "10 -> 10"]
}

test "a lambda that moved, or a function that also changed callers, is uncertain" {
  expect matches_of("<", ["main <lambda>:3 1 5"], ["main <lambda>:3 1 5"]) == ["3 -> 3"]
  expect matches_of("<", ["main <lambda>:3 1 5"], ["main <lambda>:4 1 5"]) == ["3 -> 4 unnamed"]
  expect matches_of("f", ["a f:3 1 5"], ["b f:4 1 5"]) == ["3 -> 4 other_callers"]
}

test "a function that moved is certain if it kept any caller, and so is a module" {
  expect matches_of("f", ["a f:3 1 5"], ["a f:4 1 5", "b f:4 1 5"]) == ["3 -> 4"]
  expect matches_of("<", ["a <module>:1 1 5"], ["b <module>:4 1 5"]) == ["1 -> 4"]
}

test "a function that moved is only out of step with a later one that surely stayed put" {
  expect matches_of("f", ["m:5 f:3 1 5"], ["m:5 f:7 1 5"]) == ["3 -> 7 out_of_step"]
  expect matches_of("f", ["m:9 f:3 1 5"], ["m:13 f:7 1 5"]) == ["3 -> 7"]
  expect matches_of("f", ["lib.py:m:9 f:3 1 5"], ["lib.py:m:9 f:7 1 5"]) == ["3 -> 7"]
  expect matches_of("f", ["<lambda>:9 f:3 1 5"], ["<lambda>:9 f:7 1 5"]) == ["3 -> 7"]
  expect matches_of("f", ["m:9 m:13 f:3 1 5"], ["m:13 m:17 f:7 1 5"]) == ["3 -> 7"]
  expect matches_of("<", ["m:9 <module>:1 1 5"], ["m:9 <module>:4 1 5"]) == ["1 -> 4"]
}

test "a function in another checkout is matched, but not for certain" {
  expect matches_of("f", ["/41/a.py:f:3 1 5"], ["/42/a.py:f:3 1 5"]) == ["3 -> 3 other_path"]
}

fn guesses(before: Profile, after: Profile) -> List<Size> {
  match_runs(before, after).filter(found => found.doubt is not none).map(found => found.after[0])
}

test "generated code is a guess, and lost time casts no doubt on a named function or a built-in" {
  lines: List<Text> = [
    "m <string>:f:2 1 5",
    "m g:3 1 5",
    "m ~:<len>:0 1 5",
    "m <module>:1 1 5",
    "m <string>:<module>:1 1 5",
    "m <lambda>:4 1 5",
  ]
  sound = run_of(lines)
  lossy = edited(sound, functions => { functions[0].times.cumulative += 9 * recording.ms })
  expect guesses(sound, sound) == [1]
  expect guesses(lossy, sound) == [1, 5, 6] and guesses(sound, lossy) == [1, 5, 6]
}

test "namesakes that kept their lines are certain" {
  expect matches_of("f", ["m f:10 1 5", "m f:20 1 7"], ["m f:10 1 50", "m f:20 1 7"])
    == ["10 -> 10", "20 -> 20"]
}

test "a namesake that moved onto another's line isn't taken for it" {
  expect matches_of("f", ["m f:10 1 5", "m f:20 1 7"], ["m f:20 1 50", "m f:30 1 7"])
    == ["10 -> 20 namesakes", "20 -> 30 namesakes"]
}

test "namesakes that traded places are told apart by their callers, or else their times" {
  traded: List<Text> = ["10 -> 20 namesakes", "20 -> 10 namesakes"]
  expect matches_of("f", ["a f:10 1 5", "b f:20 1 7"], ["a f:20 1 90", "b f:10 1 7"]) == traded
  expect matches_of("f", ["m f:10 1 5", "m f:20 1 90"], ["m f:20 1 6", "m f:10 1 88"]) == traded
}

test "namesakes whose calls cost what they did don't trade places when their counts change" {
  before: List<Text> = ["m f:2 100 10000", "m f:5 1 2000"]
  after: List<Text> = each(
    ["m f:2 1 100", "m f:5 10 20000"],
    ["m f:2 1 104", "m f:5 10 19500"],    // A real clock is never exact.
    ["m f:2 1 104", "m f:5 100 195000"],  // Each has the count that the other had.
  )
  expect matches_of("f", before, after) == ["2 -> 2", "5 -> 5"]
  expect matches_of("f", before, ["m f:5 1 100", "m f:8 10 20000"])
    == ["2 -> 5 namesakes", "5 -> 8 namesakes"]
  expect matches_of("f", ["m f:2 100 10000", "m f:5 1 120"], ["m f:2 1 100", "m f:5 100 12000"])
    == ["2 -> 2", "5 -> 5"]
}

test "namesakes that traded places are followed through noise and a change of count" {
  (before, after): (List<Text>, List<Text>) = each(
    (["m f:2 100 1000", "m f:5 1 10"], ["m f:5 100 1030", "m f:2 1 11"]),
    (["m f:2 1 100", "m f:5 2 4000"], ["m f:5 1 100", "m f:2 1 2000"]),
    (["m f:2 1 100", "m f:5 1 2000"], ["m f:5 1 140", "m f:2 1 3000"]),
  )
  expect matches_of("f", before, after) == ["2 -> 5 namesakes", "5 -> 2 namesakes"]
}

test "a trade is followed past quick namesakes' noise, and past a tie in time" {
  before: List<Text> = ["m f:2 1 100", "m f:5 1 2000", "m f:7 1 4", "m f:8 30 5"]
  expect matches_of("f", before, ["m f:5 1 110", "m f:2 1 2100", "m f:7 1 5", "m f:8 30 4"])[..2]
    == ["2 -> 5 namesakes", "5 -> 2 namesakes"]
  expect matches_of(
    "f",
    ["m f:2 1 900", "m f:5 9 900", "m f:8 1 10"],
    ["m f:8 1 900", "m f:5 9 900", "m f:2 1 10"],
  ) == ["2 -> 8 namesakes", "5 -> 5 namesakes", "8 -> 2 namesakes"]
}

test "a trade that brings the times only a little closer isn't made" {
  expect matches_of("f", ["m f:2 1 100", "m f:5 1 200"], ["m f:2 1 900", "m f:5 1 110"])
    == ["2 -> 2", "5 -> 5"]
}

test "namesakes that kept their lines are a guess if neither their times nor their costs agree" {
  expect matches_of("f", ["m f:2 100 10000", "m f:5 1 2000"], ["m f:2 100 1900", "m f:5 5 10000"])
    == ["2 -> 2 namesakes", "5 -> 5 namesakes"]
}

// Each namesake has a cost per call of its own, and any count in each run.
test "namesakes in order whose calls cost the same are never taken for each other" (
  counts: List<(u8, u8)>,
  seed: u32,
  shift: u8,
) {
  var costs: List<Int> = [100, 101, 120, 500, 2000, 9000], rng = random.new(seed)
  rng.shuffle(edit costs)
  var before = List<Text>(), after = List<Text>()
  for index, (earlier, later) in counts.first_items(costs.size) {
    before.push("m f:{index + 1} {Int(earlier) + 1} {(Int(earlier) + 1) * costs[index]}")
    after.push("m f:{index + 1 + shift} {Int(later) + 1} {(Int(later) + 1) * costs[index]}")
  }

  matches = match_runs(run_of(before), run_of(after))
  expect matches.all(found => found.before == found.after)
  if shift == 0 { expect matches.all(found => found.doubt is none) }
}

test "an extra namesake is uncertain, and is pooled if it could be any of them" {
  expect matches_of("f", ["a f:10 1 5"], ["a f:20 1 5", "b f:10 1 7"])
    == ["-> 10 unpaired", "10 -> 20 namesakes"]
  expect matches_of("f", ["m f:10 1 5"], ["m f:20 1 5", "m f:10 1 7"]) == ["10 -> 10,20 pooled"]
}

test "beside an extra namesake, one whose time changed is pooled, unless the extra is far quicker" {
  before: List<Text> = ["a f:10 1 1000", "b f:30 1 70"]
  expect matches_of("f", before, ["a f:10 1 0", "b f:30 1 70", "c f:20 1 5000"])
    == ["10 -> 10,20 pooled", "30 -> 30"]
  expect matches_of("f", before, ["a f:10 1 0", "b f:30 1 70", "c f:20 3 150"])
    == ["10 -> 10,20 pooled", "30 -> 30"]
  expect matches_of("f", before, ["a f:10 1 5000", "b f:30 1 70", "c f:20 3 149"])
    == ["-> 20 unpaired", "10 -> 10", "30 -> 30"]
}

test "jitter doesn't get an extra namesake pooled, but a time that's as near as the old one's does" {
  before: List<Text> = ["m f:10 1 1000", "m f:30 1 1"]
  expect matches_of("f", before, ["m f:10 1 1100", "m f:30 1 4", "m f:20 1 250"])
    == ["-> 20 unpaired", "10 -> 10", "30 -> 30"]
  expect matches_of("f", ["m f:10 1 1000"], ["m f:10 1 1000", "m f:20 1 1000"])
    == ["10 -> 10,20 pooled"]
  expect matches_of("f", ["m f:10 1 1000"], ["m f:10 1 1000", "a f:20 1 1000"])
    == ["-> 20 unpaired", "10 -> 10"]
  expect matches_of("f", ["m f:10 1 1000"], ["a f:10 1 1000", "m f:20 1 1000"])
    == ["10 -> 10,20 pooled"]
}

test "namesakes are pooled if one came and one went, but not if two just traded workloads" {
  expect matches_of("f", ["m f:2 1 100", "m f:5 1 1400"], ["m f:5 1 1410", "m f:8 1 3000"])
    == ["2,5 -> 5,8 pooled"]
  before: List<Text> = ["a f:2 1 100", "b f:5 1 1400"]
  expect matches_of("f", before, ["a f:2 g 1 0", "a f:2 1 1400", "b f:5 1 100"])
    == ["2 -> 2", "5 -> 5"]
  expect matches_of("f", before, ["a f:5 1 1400", "b f:8 1 100"])
    == ["2 -> 5 namesakes", "5 -> 8 namesakes"]
}

// A test's stacks are split at spaces, so this writes `@` for the " at 0x" in a built-in's name.
fn with_addresses(lines: [Text]) -> Profile {
  with_each(run_of(lines), function => {
    function.site.name = function.site.name.replace("@", " at 0x")
  })
}

test "a built-in is matched for certain, whichever run has an address in its name" {
  (earlier, later) = each(("<new@1f>", "<new@2e>"), ("<new>", "<new@2e>"), ("<new@1f>", "<new>"))
  expect match_runs(with_addresses(["~:{earlier}:0 1 5"]), with_addresses(["~:{later}:0 1 5"]))
    == [Match { before: [0], after: [0], doubt: none }]
}

test "a function that moved is still certain if its caller's address changed" {
  before = with_addresses(["~:<new@1f>:0 f:3 1 5"])
  after = with_addresses(["~:<new@2e>:0 f:4 1 5"])
  expect match_runs(before, after)[1] == Match { before: [1], after: [1], doubt: none }
}

test "built-in namesakes are never certain, since they have no lines to keep" {
  before = with_addresses(["~:<new@1a>:0 1 5", "~:<new@1b>:0 1 90"])
  after = with_addresses(["~:<new@2a>:0 1 90", "~:<new@2b>:0 1 5"])
  expect match_runs(before, after) == [
    Match { before: [0], after: [1], doubt: :namesakes },
    Match { before: [1], after: [0], doubt: :namesakes },
  ]
}

expect stable_name("<built-in method __new__ of type object at 0x7f3a5c>")
  == "<built-in method __new__ of type object>"

expect stable_name("parse") == "parse"

test "every function is in exactly one match" (earlier: List<Sample>, later: List<Sample>) {
  before = sampled(earlier)
  after = sampled(later)
  matches = match_runs(before, after)
  expect matches.flat_map(found => copy found.before).sorted()
    == List.filled_by(before.functions.size, position => position)
  expect matches.flat_map(found => copy found.after).sorted()
    == List.filled_by(after.functions.size, position => position)
}

// Any of a file's methods may run in each, and the function at its end runs in both.
test "in a file that wasn't edited, a certain pair is one function" (
  earlier: List<Sample>,
  later: List<Sample>,
) {
  last = recording.Stack { sites: [recording.site("last:99")], calls: 1, own: 0 }
  before = recording.record(earlier.map(recording.stack_of) + [last])
  after = recording.record(later.map(recording.stack_of) + [last])
  for found in match_runs(before, after) {
    if found.doubt is none and found.before is [from] and found.after is [to] {
      expect before.functions[from].site == after.functions[to].site
    }
  }
}

table Place | folder: Str {
  top       | ""
  inner     | "inner/"
  other     | "other/"
}

// A library that only one run used. It may have a function that's named like one of the job's.
data Library { place: Place, is_earlier: Bool, lookalike: u8? }

test "a function in another checkout is never flatly new or gone, whatever other files come and go" (
  places: List<Place>,
  libraries: List<Library>,
) {
  job = places.first_items(4)
  var earlier = List<Text>(), later = List<Text>()
  for number, place in job {
    earlier.push("/41/{place.folder}utils.py:f{number}:{number + 1} 1 5")
    later.push("/42/{place.folder}utils.py:f{number}:{number + 3} 1 5")
  }

  for number, library in libraries.first_items(4) {
    name = if library.lookalike is some(like) { "f{like % 4}" } else { "g" }
    edit lines = if library.is_earlier { earlier } else { later }
    lines.push("/lib{number}/{library.place.folder}utils.py:{name}:9 1 5")
  }

  matches = match_runs(run_of(earlier), run_of(later))
  for found in matches {
    if (found.before + found.after).all(position => position >= job.size) { continue }
    expect found.doubt is not none
    if libraries.all(library => library.lookalike is none) { expect found.before == found.after }
  }
}

// What the later run did to a method's calls. Its own work is never touched.
type Rewiring = as_before | through_helper | new_callee | no_callee
type Presence = both | earlier | later

// Each has a time of its own, and some share a caller.
data Method { presence: Presence, own: Int, caller: Text, has_callee: Bool, rewiring: Rewiring }

fn drawn_methods(edit rng: random.Rng, times: [Int], presences: [Presence]) -> List<Method> {
  var unused = copy times
  rng.shuffle(edit unused)
  unused[..2 + rng.below(times.size - 1)].map(own => Method {
    presence: presences[rng.below(presences.size)],
    own,
    caller: if rng.below(3) == 0 { "user{own}" } else { "main" },
    has_callee: rng.below(3) == 0,
    rewiring: Rewiring.all[rng.below(Rewiring.all.size)],
  })
}

// If the file was edited, it has only the methods that ran, and a new first line.
fn run_of_methods(methods: [Method], run: Presence, is_edited: Bool) -> Profile {
  var stacks = List<Text>(), line = if is_edited and run is :later { 1 } else { 0 }
  for method in methods {
    has_run = method.presence is :both or method.presence == run
    if has_run or not is_edited { line += 3 }
    if not has_run { continue }

    rewiring = if run is :later and method.presence is :both { method.rewiring } else { :as_before }
    caller = if rewiring is :through_helper { "helper" } else { method.caller }
    stacks.push("{caller} f:{line} 1 {method.own}")
    if rewiring is :new_callee or (method.has_callee and rewiring is not :no_callee) {
      stacks.push("{caller} f:{line} callee{method.own} 1 0")
    }
  }

  run_of(stacks)
}

// For each match of the methods, their milliseconds in each run, by which they can be known.
fn matched_times(methods: [Method], is_edited: Bool) -> List<(List<Int>, List<Int>)> {
  before = run_of_methods(methods, :earlier, is_edited)
  after = run_of_methods(methods, :later, is_edited)
  match_runs(before, after)
    .map(found => (method_times(before, found.before), method_times(after, found.after)))
    .filter(((earlier, later)) => earlier.size + later.size > 0)
}

fn method_times(run: Profile, positions: [Size]) -> List<Int> {
  positions
    .filter(position => run.functions[position].site.name == "f")
    .map(position => run.functions[position].times.own / recording.ms)
}

test "whichever namesakes come and go, unchanged work is compared with itself" (seed: u32) {
  var rng = random.new(seed)
  for _ in 0..100 {
    methods = drawn_methods(edit rng, [100, 150, 300, 500, 900, 1400], Presence.all)
    if methods.all(method => method.presence is :both) { continue }

    for (earlier, later) in matched_times(methods, is_edited: rng.below(2) == 0) {
      for method in methods.filter(method => method.presence is :both) {
        expect earlier.has(method.own) == later.has(method.own)
      }
    }
  }
}

test "however close namesakes' times are, unchanged work is never left as new or gone" (seed: u32) {
  var rng = random.new(seed)
  for _ in 0..100 {
    methods = drawn_methods(edit rng, [0, 1, 900, 1000, 1001, 1200], Presence.all)
    for (earlier, later) in matched_times(methods, is_edited: rng.below(2) == 0) {
      if earlier.is_empty() or later.is_empty() {
        expect methods.all(
          method => method.presence != :both or not (earlier + later).has(method.own)
        )
      }
    }
  }
}

test "a namesake that came or went is alone if the others kept their lines, callers and times" (
  seed: u32,
) {
  var rng = random.new(seed)
  for _ in 0..100 {
    presences: List<Presence> = [:both, if rng.below(2) == 0 { :earlier } else { :later }]
    methods = drawn_methods(edit rng, [0, 1, 900, 1000, 1001, 1200], presences)
      .filter(method => method.rewiring != :through_helper)
    if methods.all(method => method.presence is :both) { continue }

    found = matched_times(methods, is_edited: false)
    expect found.size == methods.size
    expect found.all(((earlier, later)) => earlier == later or earlier.size + later.size == 1)
  }
}
