// Decides which function in one run is which in the other. A profile only knows a function by its
// file, line and bare name. Lines shift whenever a file is edited, so functions are matched by file
// and name, and it takes more evidence to tell apart namesakes, such as two classes' `__init__`.
part family

import ./change { Change, Usage }
import ./moved_files
import ./profile { Function, Profile }

// Why a match may be wrong.
pub table Doubt | explanation: Str {
  unnamed       | "it has no name of its own, and its line changed"
  other_callers | "its line and all of its callers changed"
  other_path    | "its file has a different path in each run"
  namesakes     | "others in its file have this name, so it was paired by its calls, order and time"
  pooled        | "these functions share a name and can't be told apart, so they're compared as one"
  unpaired      | "the other run has functions of this name in this file, and it may be one of them"
}

// Positions in each run's profile. There's usually one on each side. A side is empty if the
// function only ran in the other, and has several if they were pooled.
pub data Match { before: List<Size>, after: List<Size>, doubt: Doubt? }

// Lines are left out, so that these stay the same when code moves.
data Neighbors { callers: List<Text>, callees: List<Text> }

// A function's file, by its path in the earlier run, and its name without any address.
data Identity { file: Text, name: Text }

data Candidate { position: Size, identity: Identity, line: Int, usage: Usage, neighbors: Neighbors }

// Functions that might be each other.
data Family { before: List<Candidate> = [], after: List<Candidate> = [] }

// How many times some functions or matches have a position, on each side.
spec fn times_in(members: [Candidate], position: Int) -> Int {
  members.count(member => member.position == position)
}

pub spec fn times_before(matches: [Match], position: Int) -> Int {
  matches.sum(found => found.before.count(other => other == position))
}

pub spec fn times_after(matches: [Match], position: Int) -> Int {
  matches.sum(found => found.after.count(other => other == position))
}

pub fn match_runs(before: Profile, after: Profile) -> List<Match> {
  // Every function of either run is in exactly one of the matches, and nothing else is in any.
  claim every position: Size {
    times_before(result, position) == (if position < before.functions.size { 1 } else { 0 })
      and times_after(result, position) == (if position < after.functions.size { 1 } else { 0 })
  }

  earlier_paths = moved_files.earlier_paths(files(before), files(after))
  everyone = Family {
    before: candidates(before.functions, Map()),
    after: candidates(after.functions, earlier_paths),
  }

  moved = Set.of(earlier_paths.values())
  families = everyone.split_by(member => member.identity).entry_list()
  var matches = List<Match>()
  for at, family in families {
    invariant every position: Size {
      times_before(matches, position)
          == families[..at].sum(done => times_in(done.value.before, position))
        and times_after(matches, position)
          == families[..at].sum(done => times_in(done.value.after, position))
    }

    found = match_family(family.key.name, family.value)
    matches.append(if moved.has(family.key.file) { in_other_path(found) } else { found })
  }

  matches
}

fn in_other_path(matches: [Match]) -> List<Match> {
  claim every position: Size {
    times_before(result, position) == times_before(matches, position)
      and times_after(result, position) == times_after(matches, position)
  }

  matches.map(found => Match { ..found, doubt: found.doubt else :other_path })
}

fn Family.split_by<K: Key + Copy + Owned>(
  take self,
  key: pure fn(Candidate) -> K,
) -> Map<K, Family> {
  claim every position: Size {
    result.entry_list().sum(part => times_in(part.value.before, position))
        == times_in((old self).before, position)
      and result.entry_list().sum(part => times_in(part.value.after, position))
        == times_in((old self).after, position)
  }

  var parts = Map<K, Family>()
  spec whole = self
  for at, member in take @before {
    invariant every position: Size {
      parts.values().sum(part => times_in(part.before, position))
          == times_in(whole.before[..at], position)
        and parts.values().sum(part => times_in(part.after, position)) == 0
    }

    parts.get_or_insert(key(member), Family {}).before.push(member)
  }

  for at, member in take @after {
    invariant every position: Size {
      parts.values().sum(part => times_in(part.before, position))
          == times_in(whole.before, position)
        and parts.values().sum(part => times_in(part.after, position))
          == times_in(whole.after[..at], position)
    }

    parts.get_or_insert(key(member), Family {}).after.push(member)
  }

  parts
}

fn files(run: Profile) -> Set<Text> {
  Set.of(run.functions.map(function => copy function.site.file))
}

// Some built-ins are named with an address that's different in each run, as in
// `<built-in method __new__ of type object at 0x7f3a5c>`.
pub fn stable_name(name: Str) -> Text {
  (start, some(_)) = name.cut_text(" at 0x") else return name
  "{start}>"
}

fn candidates(functions: [Function], earlier_paths: Map<Text, Text>) -> List<Candidate> {
  claim result.size == functions.size and every at, member in result { member.position == at }
  claim every position: Size {
    times_in(result, position) == if position < functions.size { 1 } else { 0 }
  }

  names = functions.map(function => stable_name(function.site.name))
  var callees = List.filled(functions.size, List<Text>())
  for position, function in functions {
    for caller in function.callers { callees[caller.position].push(names[position]) }
  }

  List.filled_by(functions.size, position => {
    function = functions[position]
    callers = function.callers.map(caller => copy names[caller.position])
    neighbors = Neighbors { callers: distinct(callers), callees: distinct(callees[position]) }
    usage = Usage { calls: function.calls, own: function.times.own }
    file = earlier_paths.get(function.site.file) else function.site.file
    identity = Identity { file, name: names[position] }
    Candidate { position, identity, line: function.site.line, usage, neighbors }
  })
}

fn distinct(names: [Text]) -> List<Text> { Set.of(names).keys().sorted() }
