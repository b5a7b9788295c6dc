// Decides which function in one run is which in the other. A profile only knows a function by its
// file, line and bare name. Lines shift whenever a file is edited, so functions are matched by file
// and name, and it takes more evidence to tell apart namesakes, such as two classes' `__init__`.
import ./change { Change, Usage }
import ./moved_files
import ./profile { Function, Profile }

// Why a match may be wrong.
pub table Doubt | explanation: Str {
  unnamed       | "it has no name of its own, and its line changed"
  other_callers | "its line and all of its callers changed"
  other_path    | "its file has a different path in each run"
  namesakes     | "others in its file have this name, so it was paired by its calls, order and time"
  pooled        | "these functions share a name and can't be told apart, so they're compared as one"
  unpaired      | "the other run has functions of this name in this file, and it may be one of them"
}

// Positions in each run's profile. There's usually one on each side. A side is empty if the
// function only ran in the other, and has several if they were pooled.
pub data Match { before: List<Size>, after: List<Size>, doubt: Doubt? }

// Lines are left out, so that these stay the same when code moves.
data Neighbors { callers: List<Text>, callees: List<Text> }

data Candidate { position: Size, line: Int, usage: Usage, neighbors: Neighbors }

data Pair { before: Candidate, after: Candidate }

// Functions that might be each other.
data Family { before: List<Candidate> = [], after: List<Candidate> = [] }

// Every function of either run is in exactly one of the matches.
pub fn match_runs(before: Profile, after: Profile) -> List<Match> {
  var families = Map<(Text, Text), Family>()
  for candidate in candidates(before.functions) {
    site = before.functions[candidate.position].site
    families.get_or_insert((site.file, stable_name(site.name)), Family {}).before.push(candidate)
  }

  earlier_paths = moved_files.earlier_paths(files(before), files(after))
  for candidate in candidates(after.functions) {
    site = after.functions[candidate.position].site
    file = earlier_paths.get(site.file) else site.file
    families.get_or_insert((file, stable_name(site.name)), Family {}).after.push(candidate)
  }

  moved = Set.of(earlier_paths.values())
  var matches = List<Match>()
  for (file, name), family in families {
    for found in match_family(name, family) {
      doubt: Doubt? = if moved.has(file) { found.doubt else :other_path } else { found.doubt }
      matches.push(Match { ..found, doubt })
    }
  }

  matches
}

fn files(run: Profile) -> Set<Text> {
  Set.of(run.functions.map(function => copy function.site.file))
}

// Some built-ins are named with an address that's different in each run, as in
// `<built-in method __new__ of type object at 0x7f3a5c>`.
pub fn stable_name(name: Str) -> Text {
  (start, some(_)) = name.cut_text(" at 0x") else return name
  "{start}>"
}

fn candidates(functions: [Function]) -> List<Candidate> {
  names = functions.map(function => stable_name(function.site.name))
  var callees = List.filled(functions.size, List<Text>())
  for position, function in functions {
    for caller in function.callers { callees[caller.position].push(names[position]) }
  }

  List.filled_by(functions.size, position => {
    function = functions[position]
    callers = function.callers.map(caller => copy names[caller.position])
    neighbors = Neighbors { callers: distinct(callers), callees: distinct(callees[position]) }
    usage = Usage { calls: function.calls, own: function.times.own }
    Candidate { position, line: function.site.line, usage, neighbors }
  })
}

fn distinct(names: [Text]) -> List<Text> { Set.of(names).keys().sorted() }

fn match_family(name: Str, family: Family) -> List<Match> {
  // A function that's alone with its name is matched, wherever in the file it is.
  claim if family.before.size == 1 and family.after.size == 1 {
    result.size == 1
      and result[0].before == [family.before[0].position]
      and result[0].after == [family.after[0].position]
  }

  // Nothing is flatly called new if the earlier run had that name in that file.
  claim if family.before.size > 0 {
    every found in result { found.before.size > 0 or found.doubt is not none }
  }

  if family.before.is_empty() or family.after.is_empty() { return each_alone(family, none) }
  if family.before.size == 1 and family.after.size == 1 {
    before = family.before[0]
    after = family.after[0]
    return [Pair { before, after }.matched(doubt_about_move(name, before, after))]
  }

  match_namesakes(family)
}

fn doubt_about_move(name: Str, before: Candidate, after: Candidate) -> Doubt? {
  // A module's line is where its first statement is, in some versions of Python.
  if before.line == after.line or name == "<module>" { return none }
  if name.starts_with("<") { return :unnamed }

  // It could be a method of another class, which only ran this time.
  callers = Set.of(before.neighbors.callers)
  is_called_alike = before.neighbors.callers == after.neighbors.callers
    or after.neighbors.callers.any(caller => callers.has(caller))
  if is_called_alike { none } else { :other_callers }
}

// Pairs off those that have the same neighbors, and then the rest. If the rest aren't as many on
// each side, any pairing could leave out one that only moved and blame it as new, so they're
// pooled.
fn match_namesakes(family: Family) -> List<Match> {
  claim every found in result { found.before.size > 0 or found.doubt is not none }

  var pairing = Pairing {}, rest = Family {}
  for _, alike in by_neighbors(family) {
    if alike.before.size == alike.after.size {
      pairing.add(pair_off(alike))
    } else {
      rest.before.extend(alike.before)
      rest.after.extend(alike.after)
    }
  }

  if rest.before.size == rest.after.size {
    pairing.add(pair_off(rest))
    rest = Family {}
  }

  // Built-ins all have the line 0, so there a line that stayed the same shows nothing.
  is_settled = not pairing.is_contested
    and pairing.pairs.all(pair => pair.before.line == pair.after.line and pair.before.line != 0)
  doubt: Doubt? = if is_settled { none } else { :namesakes }
  paired = pairing.pairs.map(pair => pair.matched(doubt))
  if rest.before.is_empty() or rest.after.is_empty() { return paired + each_alone(rest, :unpaired) }
  paired + [Match { before: positions(rest.before), after: positions(rest.after), doubt: :pooled }]
}

fn by_neighbors(family: Family) -> Map<Neighbors, Family> {
  var parts = Map<Neighbors, Family>()
  for member in family.before {
    parts.get_or_insert(member.neighbors, Family {}).before.push(member)
  }

  for member in family.after {
    parts.get_or_insert(member.neighbors, Family {}).after.push(member)
  }

  parts
}

// It's contested if the evidence points both ways, so that it's a guess even if no line changed.
data Pairing { pairs: List<Pair> = [], is_contested: Bool = false }

fn Pairing.add(edit self, take other: Pairing) {
  @is_contested = @is_contested or other.is_contested
  @pairs.append(other.pairs)
}

// Edits mostly keep a file's functions in order. But if that would have them trading time with each
// other, they may have traded places, and they're paired from the quickest to the slowest. A change
// in how often each is called can turn their times around too, so the trade also has to fit their
// counts and their costs per call.
fn pair_off(family: Family) -> Pairing {
  require family.before.size == family.after.size

  in_order = pair_by(family, member => (member.line, member.usage.own, member.usage.calls))
  by_time = pair_by(family, member => (member.usage.own, member.usage.calls, member.line))
  if 2 * time_apart(by_time) >= time_apart(in_order) { return Pairing { pairs: in_order } }
  if misfit(by_time) <= misfit(in_order) { return Pairing { pairs: by_time } }
  is_contested = in_order.any(pair => pair.change().drift() == :large)
  Pairing { pairs: in_order, is_contested }
}

fn pair_by(family: Family, key: fn(Candidate) -> (Int, Int, Int)) -> List<Pair> {
  before = family.before.sorted_by(key)
  after = family.after.sorted_by(key)
  List.filled_by(before.size, rank => Pair { before: before[rank], after: after[rank] })
}

fn time_apart(pairs: [Pair]) -> Int { pairs.sum(pair => pair.change().added().abs()) }

// How much would have changed, if these were the pairs. A cost per call says more about which code
// ran than a count does. Pairs are weighed by their time, since a quick one's is mostly noise.
fn misfit(pairs: [Pair]) -> i128 {
  var total: i128 = 0
  for pair in pairs {
    change = pair.change()
    points =
      2 * Int(change.drift()) + (if change.before.calls == change.after.calls { 0 } else { 1 })
    total += i128(change.before.own + change.after.own) * points
  }

  total
}

fn Pair.change(self) -> Change { Change { before: @before.usage, after: @after.usage } }

fn Pair.matched(self, doubt: Doubt?) -> Match {
  Match { before: [@before.position], after: [@after.position], doubt }
}

fn each_alone(family: Family, doubt: Doubt?) -> List<Match> {
  family.before.map(member => Match { before: [member.position], after: [], doubt })
    + family.after.map(member => Match { before: [], after: [member.position], doubt })
}

fn positions(members: [Candidate]) -> List<Size> {
  members.sorted_by(member => member.line).map(member => member.position)
}
