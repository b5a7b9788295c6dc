// Decides which function in one run is which in the other. A profile only knows a function by its
// file, line and bare name. Lines shift whenever a file is edited, so functions are matched by file
// and name, and it takes more evidence to tell apart namesakes, such as two classes' `__init__`.
part family

import ./change { Change, Usage }
import ./moved_files
import ./profile { Function, Profile }

// Why a match may be wrong.
pub table Doubt | explanation: Str {
  unnamed       | "it has no name of its own, and its line changed"
  other_callers | "its line and all of its callers changed"
  other_path    | "its file has a different path in each run"
  namesakes     | "others in its file have this name, so it was paired by its calls, order and time"
  pooled        | "these functions share a name and can't be told apart, so they're compared as one"
  unpaired      | "the other run has functions of this name in this file, and it may be one of them"
}

// Positions in each run's profile. There's usually one on each side. A side is empty if the
// function only ran in the other, and has several if they were pooled.
pub data Match { before: List<Size>, after: List<Size>, doubt: Doubt? }

// Lines are left out, so that these stay the same when code moves.
data Neighbors { callers: List<Text>, callees: List<Text> }

// A function's file, by its path in the earlier run, and its name without any address.
data Identity { file: Text, name: Text }

data Candidate { position: Size, identity: Identity, line: Int, usage: Usage, neighbors: Neighbors }

// Functions that might be each other.
data Family { before: List<Candidate> = [], after: List<Candidate> = [] }

// Every function of either run is in exactly one of the matches.
pub fn match_runs(before: Profile, after: Profile) -> List<Match> {
  earlier_paths = moved_files.earlier_paths(files(before), files(after))
  everyone = Family {
    before: candidates(before.functions, Map()),
    after: candidates(after.functions, earlier_paths),
  }

  moved = Set.of(earlier_paths.values())
  var matches = List<Match>()
  for identity, family in everyone.split_by(member => member.identity) {
    for found in match_family(identity.name, family) {
      doubt: Doubt? = if moved.has(identity.file) {
        found.doubt else :other_path
      } else {
        found.doubt
      }

      matches.push(Match { ..found, doubt })
    }
  }

  matches
}

fn Family.split_by<K: Key + Copy + Owned>(
  take self,
  key: pure fn(Candidate) -> K,
) -> Map<K, Family> {
  var parts = Map<K, Family>()
  for member in take @before {
    parts.get_or_insert(key(member), Family {}).before.push(member)
  }

  for member in take @after {
    parts.get_or_insert(key(member), Family {}).after.push(member)
  }

  parts
}

fn files(run: Profile) -> Set<Text> {
  Set.of(run.functions.map(function => copy function.site.file))
}

// Some built-ins are named with an address that's different in each run, as in
// `<built-in method __new__ of type object at 0x7f3a5c>`.
pub fn stable_name(name: Str) -> Text {
  (start, some(_)) = name.cut_text(" at 0x") else return name
  "{start}>"
}

fn candidates(functions: [Function], earlier_paths: Map<Text, Text>) -> List<Candidate> {
  names = functions.map(function => stable_name(function.site.name))
  var callees = List.filled(functions.size, List<Text>())
  for position, function in functions {
    for caller in function.callers { callees[caller.position].push(names[position]) }
  }

  List.filled_by(functions.size, position => {
    function = functions[position]
    callers = function.callers.map(caller => copy names[caller.position])
    neighbors = Neighbors { callers: distinct(callers), callees: distinct(callees[position]) }
    usage = Usage { calls: function.calls, own: function.times.own }
    file = earlier_paths.get(function.site.file) else function.site.file
    identity = Identity { file, name: names[position] }
    Candidate { position, identity, line: function.site.line, usage, neighbors }
  })
}

fn distinct(names: [Text]) -> List<Text> { Set.of(names).keys().sorted() }
