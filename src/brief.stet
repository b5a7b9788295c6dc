// Lays out the brief form, which has one line for each slowdown.
part of report

pub fn render_brief(
  compared: Comparison,
  account: Account,
  detail: Detail,
  bill: read Bill? = none,
) -> Text {
  var page = Page(compared, detail)
  difference = page.add_opening()
  page.add("", "")
  (printed, has_estimate) = if bill is some(charges) {
    page.add_brief_charges(charges)
  } else {
    (page.add_brief_slowdowns(account.slowdowns), false)
  }

  // It's off by just as much as the entries are.
  page.add(page.unit.signed(difference - printed), marked("everything else", has_estimate))

  // In a bill each function ranks alone, so no recursion can hide one.
  if bill is none and account.hidden_culprit(compared, detail.top) is some(culprit) {
    page.add_hidden_member("not ranked: ", culprit, account.noise)
  }

  page.add_warning("before", compared.before.profile)
  page.add_warning("after", compared.after.profile)
  page.text()
}

// Returns the sum of the figures that it printed, in ticks.
fn Page.add_brief_slowdowns(edit self, slowdowns: [Finding]) -> Int {
  var printed = 0
  for rank, finding in slowdowns.first_items(@detail.top) {
    var line = @finding_title(rank, finding)
    if @compared.members[finding.group] is [member] { line.add(": {reason(member)}") }
    printed += @add_amount(finding.added, line)
  }

  printed
}

// Returns the sum of the figures that it printed, in ticks, and whether any is an estimate.
fn Page.add_brief_charges(edit self, bill: Bill) -> (Int, Bool) {
  var printed = 0, has_estimate = false
  for rank, entry in @ranked_entries(bill).first_items(@detail.top) {
    if entry.added() > 0 {
      line = "{@entry_title(rank, entry)}: {reason(entry.member)}"
      printed += @add_amount(entry.added(), line)
      has_estimate = has_estimate or entry.is_estimated
    }
  }

  (printed, has_estimate)
}

// Even the brief form mustn't pass a damaged profile off as sound.
fn Page.add_warning(edit self, title: Str, run: Profile) {
  if not audit.flaws(run).is_empty() { @add("", "{title}: {warning}") }
}
