// What it means that no recursion hides a slowdown, and why none does.
part of account

// Whether each member that slowed has an entry if its group is within the noise, or if its group
// isn't shown as a slowdown and it would have been.
spec fn Account.lists_hidden(self, entries: [Unranked], compared: Comparison, top: Int) -> Bool {
  require top >= 1

  last_shown = if @slowdowns.size < top { @noise } else { @slowdowns[top - 1].added }
  every group, members in compared.members {
    is_passed_over = @slowdowns[min(top, @slowdowns.size)..].any(finding => finding.group == group)
      or @speedups.any(finding => finding.group == group)
    (if compared.changes[group].added().abs() <= @noise { lists_over(entries, members, @noise) })
      and (if is_passed_over { lists_over(entries, members, last_shown) })
  }
}

// Whether each of these members that slowed by more than `time` has an entry.
spec fn lists_over(entries: [Unranked], members: [Member], time: Int) -> Bool {
  every member in members {
    if member.change.added() > time { entries.any(entry => entry.member == member) }
  }
}

// No recursion hides the member that slowed most. For any that slowed by more than the noise, its
// group is shown as a slowdown, or one that slowed as much heads what's not ranked, or the list of
// slowdowns is full of ones that are as large.
pub proof fn no_slowdown_hides(
  compared: Comparison,
  noise: Amount,
  top: Int,
  group: Size,
  member: Member,
) {
  require top >= 1, group < compared.members.size
  require compared.members[group].has(member), member.change.added() > noise

  claim if Account(compared, noise) returns account
      and account.unranked(compared, top) returns unranked {
    shown = account.slowdowns.first_items(top)
    shown.any(finding => finding.group == group)
      or (unranked.size > 0 and unranked[0].member.change.added() >= member.change.added())
      or (shown.size == top and shown.all(finding => finding.added >= member.change.added()))
  }
}

// Nor does the brief form hide it. For any member that slowed by more than the noise, one that
// slowed as much is the hidden culprit or is in a group that's shown, or else there are slowdowns
// to show and all are as large.
pub proof fn no_slowdown_hides_in_brief(
  compared: Comparison,
  noise: Amount,
  top: Int,
  group: Size,
  member: Member,
) {
  require top >= 1, group < compared.members.size
  require compared.members[group].has(member), member.change.added() > noise

  claim if Account(compared, noise) returns account
      and account.hidden_culprit(compared, top) returns hidden {
    added = member.change.added()
    shown = account.slowdowns.first_items(top)
    (hidden is some(culprit) and culprit.member.change.added() >= added)
      or has_member_as_slow(shown, compared, added)
      or (shown.size > 0 and shown.all(finding => finding.added >= added))
  }
}

// Whether one of these findings' groups has a member that slowed by at least `time`.
spec fn has_member_as_slow(findings: [Finding], compared: Comparison, time: Int) -> Bool {
  any finding in findings {
    finding.group < compared.members.size
      and any member in compared.members[finding.group] { member.change.added() >= time }
  }
}
