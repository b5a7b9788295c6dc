// Divides the difference between two runs among the user's functions, by the change in their
// charges. A charge is a function's own time and the outside work that was done for it.
import ./change { Change, Usage }
import ./comparison { Comparison, Member }
import ./ledger { Charge, Ledger }
import ./profile { Amount }

pub data Figure { added: Int = 0, is_estimated: Bool = false }

// One part of a charge. `callee` is the number of a match, or none for the function's own time.
pub data Item { callee: Size?, change: Change, is_estimated: Bool }

// The member's change has its charge in place of its own time.
pub data Entry { member: Member, items: List<Item>, is_estimated: Bool }

pub data Bill {
  members: List<Member>,  // These are in the order of their matches' numbers.
  entries: List<Entry>,   // The user's functions that changed by more than the noise, in no order.
  nobody: Figure,

  // These two are the unexplained remainder. The second is the time that the charges leave out or
  // overstate, which is none if the profiles are sound.
  within_noise: Figure,
  uncharged: Int,
}

// A charge is the sum of its parts in each run, and is an estimate if any of them is.
spec fn is_made_of_items(entry: Entry) -> Bool {
  entry.member.change.before.time == entry.items.sum(item => item.change.before.time)
    and entry.member.change.after.time == entry.items.sum(item => item.change.after.time)
    and every item in entry.items { entry.is_estimated or not item.is_estimated }
}

pub fn Bill.new(compared: Comparison, my_files: Set<Text>, noise: Amount) -> Bill {
  claim result.entries.sum(entry => entry.added())
      + result.nobody.added
      + result.within_noise.added
      + result.uncharged
    == compared.after.profile.total - compared.before.profile.total
  claim every entry in result.entries { entry.added().abs() > noise and is_made_of_items(entry) }

  (before, after) = ledger.of_both(compared, my_files)
  members = compared.members_by_match()
  all = entries_of(
    members,
    members.map(member => is_mine(member, compared, my_files)),
    before,
    after,
  )
  small = all.filter(entry => entry.added().abs() <= noise)
  charged_before = all.sum(entry => entry.member.change.before.time) + before.nobody.time
  charged_after = all.sum(entry => entry.member.change.after.time) + after.nobody.time
  lacks_callers = before.lacks_callers or after.lacks_callers
  Bill {
    members,
    entries: all.filter(entry => entry.added().abs() > noise),
    nobody: Figure {
      added: after.nobody.time - before.nobody.time,
      is_estimated: lacks_callers or before.nobody.is_estimated or after.nobody.is_estimated,
    },
    within_noise: Figure {
      added: small.sum(entry => entry.added()),
      is_estimated: small.any(entry => entry.is_estimated),
    },
    uncharged: (compared.after.profile.total - charged_after)
      - (compared.before.profile.total - charged_before),
  }
}

pub fn Entry.added(self) -> Int { @member.change.added() }

// All of a match's functions are in one file, or in two that were matched with each other.
fn is_mine(member: Member, compared: Comparison, my_files: Set<Text>) -> Bool {
  member.found.before.any(at => my_files.has(compared.before.profile.functions[at].site.file))
    or member.found.after.any(at => my_files.has(compared.after.profile.functions[at].site.file))
}

// Makes an entry for each of the user's functions.
fn entries_of(members: [Member], are_mine: [Bool], before: Ledger, after: Ledger) -> List<Entry> {
  claim every entry in result { is_made_of_items(entry) }

  lacks_callers = before.lacks_callers or after.lacks_callers
  var outside = List.filled(members.size, List<Item>())
  for part in Set.of(before.parts.keys() + after.parts.keys()) {
    earlier = before.parts.get(part) else Charge {}
    later = after.parts.get(part) else Charge {}
    outside[part.owner].push(Item {
      callee: part.callee,
      change: Change { before: usage(earlier), after: usage(later) },
      is_estimated: lacks_callers or earlier.is_estimated or later.is_estimated,
    })
  }

  var entries = List<Entry>()
  for number, member in members {
    if are_mine[number] {
      entries.push(entry_of(member, outside[number], lacks_callers))
    }
  }

  entries
}

fn entry_of(member: Member, outside: [Item], lacks_callers: Bool) -> Entry {
  var items: List<Item> = [Item { callee: none, change: member.change, is_estimated: false }]
  items.extend(outside)
  change = Change {
    before: Usage { ..member.change.before, time: items.sum(item => item.change.before.time) },
    after: Usage { ..member.change.after, time: items.sum(item => item.change.after.time) },
  }

  is_estimated = lacks_callers or items.any(item => item.is_estimated)
  Entry { member: Member { ..member, change }, items, is_estimated }
}

fn usage(charge: Charge) -> Usage { Usage { calls: charge.calls, time: charge.time } }
