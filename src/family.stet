// Matches up one family: the functions of each run that have one name in one file.
part of matching

// Namesakes are only taken to have traded places if that brings their times over this many times
// as close.
const trade_factor = 2

// Whether the matches have each of the family's functions as often as it does.
spec fn places_all(matches: [Match], family: Family) -> Bool {
  every position: Size {
    times_before(matches, position) == times_in(family.before, position)
      and times_after(matches, position) == times_in(family.after, position)
  }
}

// With as many on each side, none is left alone, and only namesakes are pooled.
spec fn is_complete(found: Match, family: Family) -> Bool {
  (family.before.size == 0 or found.before.size > 0 or found.doubt is not none)
    and if family.before.size == family.after.size {
      found.before.size == found.after.size
        and (found.after.size == 1 or (family.after.size > 1 and found.doubt == :pooled))
    }
}

spec fn is_from(found: Match, family: Family) -> Bool {
  (every position in found.before {
    any member in family.before { member.position == position }
  })
    and every position in found.after {
      any member in family.after { member.position == position }
    }
}

spec fn fits(found: Match, family: Family) -> Bool {
  is_from(found, family) and is_complete(found, family)
}

spec fn kept_line(found: Match, family: Family) -> Bool {
  found.before.size == 1 and found.after.size == 1 and any before in family.before {
    before.position == found.before[0] and before.line != 0 and any after in family.after {
      after.position == found.after[0] and after.line == before.line
    }
  }
}

spec fn may_be_certain(found: Match, name: Str, family: Family) -> Bool {
  if family.before.is_empty() or family.after.is_empty() {
    return found.before.is_empty() or found.after.is_empty()
  }

  if family.before.size > 1 or family.after.size > 1 { return kept_line(found, family) }
  family.before[0].line == family.after[0].line or has_own_name(name.bytes)
}

fn match_family(name: Str, family: Family, tolerance: Amount) -> List<Match> {
  claim places_all(result, family)

  claim every found in result { is_complete(found, family) }

  claim every found in result {
    found.doubt is not none or may_be_certain(found, name, family)
  }

  // A function that's alone with its name is matched, wherever in the file it is.
  claim if family.before.size == 1 and family.after.size == 1 {
    result.size == 1
      and result[0].before == [family.before[0].position]
      and result[0].after == [family.after[0].position]
  }

  // Nothing is flatly called new if the earlier run had that name in that file.
  claim if family.before.size > 0 {
    every found in result { found.before.size > 0 or found.doubt is not none }
  }

  if family.before.is_empty() or family.after.is_empty() { return each_alone(family, none) }
  if family.before.size == 1 and family.after.size == 1 {
    before = family.before[0]
    after = family.after[0]
    return [Pair { before, after }.matched(doubt_about_move(name, before, after))]
  }

  match_namesakes(family, tolerance)
}

fn doubt_about_move(name: Str, before: Candidate, after: Candidate) -> Doubt? {
  // A module's line is where its first statement is, in some versions of Python.
  if before.line == after.line or name == "<module>" { return none }
  if name.starts_with("<") { return :unnamed }

  // It could be a method of another class, which only ran this time.
  callers = Set.of(before.neighbors.callers)
  is_called_alike = before.neighbors.callers == after.neighbors.callers
    or after.neighbors.callers.any(caller => callers.has(caller))
  if is_called_alike { none } else { :other_callers }
}

// Decides in four passes, each of which needs the result of the one before.
//
// 1. Pair off all that can be, in the likeliest way. If namesakes came or went, some are left.
// 2. Undo the pairs whose times changed, if a namesake that came or went could explain the change.
// 3. Undo any other pair that has a better rival. The rivals include those that pass 2 let go.
// 4. Pool all that are unpaired, unless they're all from one run. Any pairing of them could leave
//    out one that only moved, and blame it as new.
//
// The pairs that stand are only certain if pass 1 made no guess, even among those that were undone.
fn match_namesakes(family: Family, tolerance: Amount) -> List<Match> {
  require family.before.size > 1 or family.after.size > 1
  claim places_all(result, family)
  claim every found in result { found.before.size > 0 or found.doubt is not none }
  claim every found in result { found.doubt is not none or kept_line(found, family) }
  claim every found in result { is_complete(found, family) }

  (pairing, unpaired) = likeliest_pairs(family, tolerance)
  doubt: Doubt? = if pairing.is_guess() { :namesakes } else { none }
  (trusted, rest) = without_doubtful_changes(pairing.pairs, unpaired, tolerance)
  (clear, unclear) = without_outdone(trusted, rest, tolerance)
  clear.map(pair => pair.matched(doubt)) + pooled_or_alone(unclear)
}

// Lines shift with any edit, so they only decide if some namesakes came or went and the others all
// stayed put.
fn likeliest_pairs(family: Family, tolerance: Amount) -> (Pairing, Family) {
  if family.before.size != family.after.size {
    (pairing, rest) = pair_up(family, member => (member.line, copy member.neighbors.callers))
    if stayed_put(pairing.pairs, rest, tolerance) { return (pairing, rest) }
  }

  pair_up(family, member => member.neighbors)
}

fn without_doubtful_changes(
  take pairs: List<Pair>,
  take unpaired: Family,
  tolerance: Amount,
) -> (List<Pair>, Family) {
  changed = pairs.filter(pair => not pair.kept_time(tolerance))
  is_in_doubt = one_came_and_one_went(changed, unpaired) or may_be_unpaired_work(changed, unpaired)
  undo(pairs, unpaired, pair => is_in_doubt and not pair.kept_time(tolerance))
}

fn without_outdone(
  take pairs: List<Pair>,
  take unpaired: Family,
  tolerance: Amount,
) -> (List<Pair>, Family) {
  rivals = Rivals(unpaired)
  undo(pairs, unpaired, pair => pair.kept_time(tolerance) and rivals.outdo(pair))
}

// Returns the pairs that stand, and all the other functions.
fn undo(
  take pairs: List<Pair>,
  take unpaired: Family,
  is_unclear: fn(Pair) -> Bool,
) -> (List<Pair>, Family) {
  spec given = old pairs
  spec others = old unpaired
  claim every position: Size {
    paired_before(result.0, position) + times_in(result.1.before, position)
        == paired_before(given, position) + times_in(others.before, position)
      and paired_after(result.0, position) + times_in(result.1.after, position)
        == paired_after(given, position) + times_in(others.after, position)
  }

  claim every pair in result.0 { given.has(pair) }
  claim result.1.before.size - result.1.after.size == others.before.size - others.after.size

  var clear = List<Pair>(), rest = unpaired
  for at, pair in take pairs {
    invariant every position: Size {
      paired_before(clear, position) + times_in(rest.before, position)
          == paired_before(given[..at], position) + times_in(others.before, position)
        and paired_after(clear, position) + times_in(rest.after, position)
          == paired_after(given[..at], position) + times_in(others.after, position)
    }

    if is_unclear(pair) { rest.add(pair) } else { clear.push(pair) }
  }

  (clear, rest)
}

fn Family.is_empty(self) -> Bool { @before.is_empty() and @after.is_empty() }

fn Family.add(edit self, take pair: Pair) {
  @before.push(pair.before)
  @after.push(pair.after)
}

// Pairs off those that have the same key, and then the rest, wherever they're as many on each side.
// Returns the pairs, and the functions that are left over.
fn pair_up<K: Key + Copy + Owned>(
  family: Family,
  key: pure fn(Candidate) -> K,
) -> (Pairing, Family) {
  claim every position: Size {
    paired_before(result.0.pairs, position) + times_in(result.1.before, position)
        == times_in(family.before, position)
      and paired_after(result.0.pairs, position) + times_in(result.1.after, position)
        == times_in(family.after, position)
  }

  claim if family.before.size == family.after.size {
    result.1.before.is_empty() and result.1.after.is_empty()
  }

  claim are_from(result.0.pairs, family)

  parts = family.split_by(key)
  spec entries = parts.entry_list()
  var pairing = Pairing {}, rest = Family {}
  for at in 0..parts.size {
    invariant every position: Size {
      paired_before(pairing.pairs, position) + times_in(rest.before, position)
          == entries[..at].sum(done => times_in(done.value.before, position))
        and paired_after(pairing.pairs, position) + times_in(rest.after, position)
          == entries[..at].sum(done => times_in(done.value.after, position))
    }

    invariant rest.before.size - rest.after.size
      == entries[..at].sum(done => done.value.before.size - done.value.after.size)

    invariant are_from(pairing.pairs, family)
    invariant every member in rest.before { family.before.has(member) }
    invariant every member in rest.after { family.after.has(member) }

    alike = parts.value_at(at)
    if alike.before.size == alike.after.size {
      pairing.add(pair_off(alike))
    } else {
      rest.before.extend(alike.before)
      rest.after.extend(alike.after)
    }
  }

  if rest.before.size != rest.after.size { return (pairing, rest) }
  pairing.add(pair_off(rest))
  (pairing, Family {})
}

spec fn are_from(pairs: [Pair], family: Family) -> Bool {
  every pair in pairs {
    family.before.has(pair.before) and family.after.has(pair.after)
  }
}

spec fn pairs_all(pairs: [Pair], family: Family) -> Bool {
  every position: Size {
    paired_before(pairs, position) == times_in(family.before, position)
      and paired_after(pairs, position) == times_in(family.after, position)
  }
}

// It's contested if the evidence points both ways, so that it's a guess even if no line changed.
data Pairing { pairs: List<Pair> = [], is_contested: Bool = false }

// Built-ins all have the line 0, so there a line that stayed the same shows nothing.
fn Pairing.is_guess(self) -> Bool {
  @is_contested or not @pairs.all(pair => pair.has_same_line() and pair.before.line != 0)
}

fn Pairing.add(edit self, take other: Pairing) {
  @is_contested = @is_contested or other.is_contested
  @pairs.append(other.pairs)
}

// Edits mostly keep a file's functions in order. But if that would have them trading time with each
// other, they may have traded places, and they're paired from the quickest to the slowest. A change
// in how often each is called can turn their times around too, so the trade also has to fit their
// counts and their costs per call.
fn pair_off(family: Family) -> Pairing {
  require family.before.size == family.after.size
  claim pairs_all(result.pairs, family) and are_from(result.pairs, family)

  in_order = pair_by(family, member => (member.line, member.usage.time, member.usage.calls))
  by_time = pair_by(family, member => (member.usage.time, member.usage.calls, member.line))
  if trade_factor * time_apart(by_time) >= time_apart(in_order) {
    return Pairing { pairs: in_order }
  }

  if misfit(by_time) <= misfit(in_order) { return Pairing { pairs: by_time } }
  is_contested = in_order.any(pair => not pair.kept_cost_per_call())
  Pairing { pairs: in_order, is_contested }
}

fn pair_by(family: Family, key: fn(Candidate) -> (Int, Int, Int)) -> List<Pair> {
  require family.before.size == family.after.size
  claim pairs_all(result, family) and are_from(result, family)

  before = family.before.sorted_by(key)
  after = family.after.sorted_by(key)
  pairs = List.filled_by(before.size, rank => Pair { before: before[rank], after: after[rank] })
  prove every position: Size {
    times_in(before, position) == times_in(family.before, position)
  }

  prove every position: Size {
    times_in(after, position) == times_in(family.after, position)
  }

  pairs
}

fn time_apart(pairs: [Pair]) -> Int { pairs.sum(pair => pair.gap()) }

// How much would have changed, if these were the pairs. A cost per call says more about which code
// ran than a count does. Pairs are weighed by their time, since a quick one's is mostly noise.
fn misfit(pairs: [Pair]) -> i128 {
  var total: i128 = 0
  for pair in pairs {
    change = pair.change()
    points =
      2 * Int(change.drift()) + (if change.before.calls == change.after.calls { 0 } else { 1 })
    total += i128(change.before.time + change.after.time) * points
  }

  total
}

fn pooled_or_alone(unpaired: Family) -> List<Match> {
  claim places_all(result, unpaired)

  if unpaired.before.is_empty() or unpaired.after.is_empty() {
    return each_alone(unpaired, :unpaired)
  }

  [Match { before: positions(unpaired.before), after: positions(unpaired.after), doubt: :pooled }]
}

fn each_alone(family: Family, doubt: Doubt?) -> List<Match> {
  claim places_all(result, family)

  family.before.map(member => Match { before: [member.position], after: [], doubt })
    + family.after.map(member => Match { before: [], after: [member.position], doubt })
}

fn positions(members: [Candidate]) -> List<Size> {
  claim every position: Size {
    result.count(other => other == position) == times_in(members, position)
  }

  members.sorted_by(member => member.line).map(member => member.position)
}
