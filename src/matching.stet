// Decides which function in one run is which in the other. A profile only knows a function by its
// file, line and bare name. Lines shift whenever a file is edited, so functions are matched by file
// and name, and it takes more evidence to tell apart namesakes, such as two classes' `__init__`.
part evidence, family, pair, rivals, proofs/matching

import ./change { Change, Usage, jitter_fraction }
import ./loader { Site }
import ./moved_files { Moves }
import ./profile { Amount, Function, Profile }

// Why a match may be wrong.
pub table Doubt | explanation: Str {
  unnamed       | "it has no name of its own, and its line changed"
  other_callers | "its line and all of its callers changed"
  out_of_step   | "its line changed, but a later function's didn't, so it may be another of this name"
  other_path    | "its file has a different path in each run"
  other_file    | "the other run has a function of this name in a file of this name, and it may be that one"
  shared_site   | "others may have this file, line and name, and a profile keeps only one of them"
  namesakes     | "others in its file have this name, so it was paired by its calls, order and time"
  pooled        | "these functions share a name and can't be told apart, so they're compared as one"
  unpaired      | "the other run has functions of this name in this file, and it may be one of them"
}

// Positions in each run's profile. There's usually one on each side. A side is empty if the
// function only ran in the other, and has several if they were pooled.
pub data Match { before: List<Size>, after: List<Size>, doubt: Doubt? }

// Lines are left out, so that these stay the same when code moves.
data Neighbors { callers: List<Text>, callees: List<Text> }

// A function's file, by its path in the earlier run, and its name without any address.
data Identity { file: Text, name: Text }

data Candidate { position: Size, identity: Identity, line: Int, usage: Usage, neighbors: Neighbors }

// Functions that might be each other.
data Family { before: List<Candidate> = [], after: List<Candidate> = [] }

// How many times some functions or matches have a position, on each side.
spec fn times_in(members: [Candidate], position: Int) -> Int {
  members.count(member => member.position == position)
}

pub spec fn times_before(matches: [Match], position: Int) -> Int {
  matches.sum(found => found.before.count(other => other == position))
}

pub spec fn times_after(matches: [Match], position: Int) -> Int {
  matches.sum(found => found.after.count(other => other == position))
}

spec fn without_address(name: Str) -> [u8] {
  if name.find_bytes(" at 0x") is some(at) { name.bytes[..at] + ">".bytes } else { name.bytes }
}

// Lines play no part in this.
pub spec fn are_namesakes(a: Site, b: Site) -> Bool {
  a.file == b.file and without_address(a.name) == without_address(b.name)
}

pub spec fn namesakes_in(run: Profile, site: Site) -> Int {
  run.functions.count(function => are_namesakes(function.site, site))
}

// If the earlier run had a function's name in its file, it's never flatly new. If that run had just
// as many of them, as when code only moved, it's paired with one of those, or several are pooled.
pub spec fn follows_moves(found: Match, before: Profile, after: Profile) -> Bool {
  every position in found.after {
    position < after.functions.size and {
      site = after.functions[position].site
      earlier = namesakes_in(before, site)
      (earlier == 0 or found.before.size > 0 or found.doubt is not none)
        and if earlier == namesakes_in(after, site) {
          found.before.size == found.after.size
            and (found.after.size == 1 or (earlier > 1 and found.doubt == :pooled))
            and found.before[0] < before.functions.size
            and are_namesakes(before.functions[found.before[0]].site, site)
        }
    }
  }
}

// A pair is only certain if it has one name in one file, and either kept its line or has no
// namesake in either run. A built-in has no line to keep, and a lambda has no name of its own.
pub spec fn marks_guess(found: Match, before: Profile, after: Profile) -> Bool {
  if found.doubt is not none or found.before.is_empty() or found.after.is_empty() { return true }
  if found.before.size > 1 or found.after.size > 1 { return false }
  if found.before[0] >= before.functions.size or found.after[0] >= after.functions.size {
    return false
  }

  earlier = before.functions[found.before[0]].site
  later = after.functions[found.after[0]].site
  is_alone = namesakes_in(before, later) == 1 and namesakes_in(after, later) == 1
  are_namesakes(earlier, later)
    and if earlier.line == later.line {
      is_alone or later.line != 0
    } else {
      is_alone and has_own_name(without_address(later.name))
    }
}

spec fn has_own_name(name: [u8]) -> Bool { not name.starts_with("<") or name == "<module>".bytes }

pub fn match_runs(before: Profile, after: Profile) -> List<Match> {
  // Every function of either run is in exactly one of the matches, and nothing else is in any.
  claim every position: Size {
    times_before(result, position) == (if position < before.functions.size { 1 } else { 0 })
      and times_after(result, position) == (if position < after.functions.size { 1 } else { 0 })
  }

  claim every found in result { follows_moves(found, before, after) }
  claim every found in result { marks_guess(found, before, after) }

  Moves { earlier_paths, lookalikes } = Moves(before, after)
  everyone = Family {
    before: candidates(before.functions, Map()),
    after: candidates(after.functions, earlier_paths),
  }

  spec whole = everyone
  families = everyone.split_by(member => member.identity)
  evidence = Evidence(before, after, earlier_paths, lookalikes, families)
  tolerance = profile.negligible_time(max(before.total, after.total))
  spec entries = families.entry_list()
  var matches = List<Match>()
  for at in 0..families.size {
    invariant every position: Size {
      times_before(matches, position)
          == entries[..at].sum(done => times_in(done.value.before, position))
        and times_after(matches, position)
          == entries[..at].sum(done => times_in(done.value.after, position))
    }

    invariant every found in matches { follows_moves(found, before, after) }
    invariant every found in matches { marks_guess(found, before, after) }

    identity = families.key_at(at)
    family = families.value_at(at)
    plain = match_family(identity.name, family, tolerance)
    proof placed_from_family(plain, family)
    marked = if evidence.doubt(identity, family) is some(doubt) {
      doubted(plain, doubt)
    } else {
      plain
    }

    prove every found in marked { fits(found, family) }
    prove every found in marked { follows_moves(found, before, after) } by {
      fit_follows_moves(found, identity, family, whole, before, after, earlier_paths)
    }

    prove every found in marked { marks_guess(found, before, after) } by {
      if found.doubt is none {
        prove not evidence.moved.has(identity.file)
        prove every _, path in earlier_paths { path != identity.file }
        guess_is_marked(found, identity, family, whole, before, after, earlier_paths)
      }
    }

    matches.append(marked)
  }

  matches
}

fn doubted(matches: [Match], doubt: Doubt) -> List<Match> {
  claim every position: Size {
    times_before(result, position) == times_before(matches, position)
      and times_after(result, position) == times_after(matches, position)
  }

  claim result.size == matches.size and every at, found in result {
    found.before == matches[at].before
      and found.after == matches[at].after
      and found.doubt is not none
  }

  matches.map(found => Match { ..found, doubt: found.doubt else doubt })
}

fn Family.split_by<K: Key + Copy + Owned>(
  take self,
  key: pure fn(Candidate) -> K,
) -> Map<K, Family> {
  claim every position: Size {
    result.entry_list().sum(part => times_in(part.value.before, position))
        == times_in((old self).before, position)
      and result.entry_list().sum(part => times_in(part.value.after, position))
        == times_in((old self).after, position)
  }

  claim every value, part in result {
    part.before == (old self).before.filter(member => key(member) == value)
      and part.after == (old self).after.filter(member => key(member) == value)
  }

  claim result.entry_list().sum(part => part.value.before.size - part.value.after.size)
    == (old self).before.size - (old self).after.size

  var parts = Map<K, Family>()
  spec whole = self
  for at, member in take @before {
    invariant every position: Size {
      parts.values().sum(part => times_in(part.before, position))
          == times_in(whole.before[..at], position)
        and parts.values().sum(part => times_in(part.after, position)) == 0
    }

    invariant parts.values().sum(part => part.before.size - part.after.size) == at
    invariant every done in whole.before[..at] { parts.has(key(done)) }
    invariant every value, part in parts {
      part.after.is_empty() and part.before == whole.before[..at].filter(done => key(done) == value)
    }

    parts.get_or_insert(key(member), Family {}).before.push(member)
  }

  for at, member in take @after {
    invariant every position: Size {
      parts.values().sum(part => times_in(part.before, position))
          == times_in(whole.before, position)
        and parts.values().sum(part => times_in(part.after, position))
          == times_in(whole.after[..at], position)
    }

    invariant parts.values().sum(part => part.before.size - part.after.size)
      == whole.before.size - at
    invariant every done in whole.before { parts.has(key(done)) }
    invariant every done in whole.after[..at] { parts.has(key(done)) }
    invariant every value, part in parts {
      part.before == whole.before.filter(done => key(done) == value)
        and part.after == whole.after[..at].filter(done => key(done) == value)
    }

    parts.get_or_insert(key(member), Family {}).after.push(member)
  }

  parts
}

// Some built-ins are named with an address that's different in each run, as in
// `<built-in method __new__ of type object at 0x7f3a5c>`.
pub fn stable_name(name: Str) -> Text {
  claim result.bytes == without_address(name)

  (start, some(_)) = name.cut_text(" at 0x") else return name
  "{start}>"
}

fn candidates(functions: [Function], earlier_paths: Map<Text, Text>) -> List<Candidate> {
  claim stand_for(result, functions, earlier_paths)
  claim every position: Size {
    times_in(result, position) == if position < functions.size { 1 } else { 0 }
  }

  names = functions.map(function => stable_name(function.site.name))
  var callees = List.filled(functions.size, List<Text>())
  for position, function in functions {
    for caller in function.callers { callees[caller.position].push(names[position]) }
  }

  List.filled_by(functions.size, position => {
    function = functions[position]
    callers = function.callers.map(caller => copy names[caller.position])
    neighbors = Neighbors { callers: distinct(callers), callees: distinct(callees[position]) }
    usage = Usage { calls: function.calls, time: function.times.own }
    file = earlier_paths.get(function.site.file) else function.site.file
    identity = Identity { file, name: names[position] }
    Candidate { position, identity, line: function.site.line, usage, neighbors }
  })
}

fn distinct(names: [Text]) -> List<Text> { Set.of(names).keys().sorted() }
