// Lays out an account as text: a column of times, with what each is for beside it.
part brief, your_code

import printf
import ./account { Account, Finding, Unranked }
import ./audit { Gap }
import ./bill { Bill, Entry, Item }
import ./change { Change, Usage, cause }
import ./comparison { Comparison, Member }
import ./labels
import ./profile { Profile }
import ./tracing { CallGraph }
import ./trail { Callers }
import ./units { Unit }

const warning = "WARNING: its times don't add up"

// A recursion's member is only shown if its change is at least a twentieth of the largest.
const smallest_member_fraction = 20

pub type Limit = Int where it >= 1

pub data Detail {
  top: Limit,    // How many entries to show in a list of findings, a recursion's members or flaws.
  depth: Limit,  // How many levels of callers to show.
}

data Row { figure: Text = "", text: Text = "" }

type Page { compared: read Comparison, detail: Detail, unit: Unit, rows: List<Row> = [] }

pub fn render(
  compared: Comparison,
  account: Account,
  detail: Detail,
  bill: read Bill? = none,
) -> Text {
  var page = Page(compared, detail)
  difference = page.add_opening()
  if bill is some(charges) { page.add_bill(charges, account.noise, difference) }
  call_graph = CallGraph(compared)
  slowdowns = page.add_findings("Slowdowns", account.slowdowns, call_graph)
  speedups = page.add_findings("Speedups", account.speedups, call_graph)
  page.add_summary(account, difference, slowdowns, speedups)
  page.add_unranked(account)
  page.add_heading("Checks")
  page.add_checks("before", compared.before.profile)
  page.add_checks("after", compared.after.profile)
  page.text()
}

fn Page.new(compared: Comparison, detail: Detail) -> Page {
  unit = Unit.suiting(max(compared.before.profile.total, compared.after.profile.total))
  Page { compared, detail, unit }
}

// Returns the difference that it printed, in ticks.
fn Page.add_opening(edit self) -> Int {
  before = @compared.before.profile.total
  after = @compared.after.profile.total
  @add(@unit.time(before), "before")
  @add(@unit.time(after), "after")
  difference = @unit.ticks(after) - @unit.ticks(before)
  @add(@unit.signed(difference), "difference{percentage(before, after)}")
  difference
}

fn percentage(before: Int, after: Int) -> Text {
  if before == 0 { return "" }
  percent = 100.0 * F64(after - before) / F64(before)
  " ({if after < before { "-" } else { "+" }}{percent.abs().to_fixed(1)}%)"
}

// Returns the sum of the figures that it printed, in ticks.
fn Page.add_findings(edit self, title: Str, findings: [Finding], call_graph: CallGraph) -> Int {
  if findings.is_empty() { return 0 }

  @add_heading(title)
  shown = findings.first_items(@detail.top)
  var printed = 0
  for rank, finding in shown {
    if rank > 0 { @add("", "") }
    printed += @add_amount(finding.added, @finding_title(rank, finding))
    @describe(finding)
    if finding.added > 0 { @describe_callers(finding.group, call_graph) }
  }

  rest = findings[shown.size..]
  if not rest.is_empty() {
    @add("", "")
    printed += @add_amount(
      rest.sum(finding => finding.added),
      "{rest.size.with_commas()} more (see --top)",
    )
  }

  printed
}

fn Page.finding_title(self, rank: Size, finding: Finding) -> Text {
  "{rank + 1}. {labels.of_group(@compared, finding.group)}"
}

// Reasons are given for each member of a recursion and not for the whole, whose average call would
// seem to cost more whenever a costly member was called more often.
fn Page.describe(edit self, finding: Finding) {
  members = @compared.members[finding.group]
  if members is [member] {
    @note(reason(member))
    @describe_member(member, "own time", "")
    return
  }

  @note("in the recursion:")
  ranked = members.sorted_by(member => -member.change.added().abs())
  smallest = ranked[0].change.added().abs() / smallest_member_fraction
  shown = ranked.first_items(@detail.top).filter(member => member.change.added().abs() >= smallest)
  for member in shown {
    label = labels.of_member(@compared, member)
    @note("  {@unit.difference(member.change.added())}  {label}: {reason(member)}")
    @describe_member(member, "own time", "    ")
  }

  rest = ranked[shown.size..]
  if not rest.is_empty() {
    added = rest.sum(member => member.change.added())
    @note("  {@unit.difference(added)}  {rest.size.with_commas()} more")
  }
}

fn Page.describe_member(edit self, member: Member, measure: Str, indent: Str) {
  before = member.change.before
  after = member.change.after
  @note("{indent}{calls(member.change)}, {measure} per call {cost(before)} -> {cost(after)}")
  is_split = before.calls > 0 and after.calls > 0 and before.calls != after.calls
  if is_split and member.found.doubt != :pooled {
    parts = member.change.split()
    @note(
      "{indent}estimated: {@unit.difference(parts.from_calls)} from the number of calls, "
        + "{@unit.difference(parts.from_cost)} from their cost"
    )
  }

  if member.found.doubt is some(doubt) { @note("{indent}uncertain: {doubt.explanation}") }
}

fn cost(usage: Usage) -> Text {
  if usage.calls == 0 { "none" } else { units.time(usage.time / usage.calls) }
}

fn Page.describe_callers(edit self, culprit: Size, call_graph: CallGraph) {
  steps = trail.follow(@compared, call_graph, culprit, @detail.depth)
  if steps.is_empty() { return }

  @note("called from:")
  for step in steps {
    if step.callers is :others(_) and @unit.ticks(step.added) == 0 { continue }
    figure = @unit.difference(step.added)
    label = marked(@callers_label(step.callers), step.is_estimated)
    more = if step.is_cut_off { " ..." } else { "" }
    @note("{"  ".repeat(step.depth + 1)}{figure}  {label}{more}")
  }
}

fn marked(text: Str, is_estimated: Bool) -> Text {
  if is_estimated { "{text} [estimated]" } else { text }
}

// A caller's own count of calls shows how far up the extra calls began.
fn Page.callers_label(self, callers: Callers) -> Text {
  match callers {
    :others(count) => count.with_noun("other caller")
    :one(:top_level) => "outside the profile"
    :one(:member(id)) => {
      members = @compared.members[id.group]
      member = members[id.index]
      var label = labels.of_member(@compared, member)
      if members.size > 1 {
        label.add(", in a recursion of {members.size.with_commas()}")
      }

      if member.change.before.calls != member.change.after.calls {
        label.add(", {calls(member.change)}")
      }

      label
    }
  }
}

fn calls(change: Change) -> Text {
  "calls {change.before.calls.with_commas()} -> {change.after.calls.with_commas()}"
}

fn reason(member: Member) -> Str {
  // These go by the words themselves, so that they cover the tables that hold them.
  spec before = member.change.before
  spec after = member.change.after
  claim if result.contains("more often") { after.calls > before.calls }
  claim if result.contains("less often") { after.calls < before.calls }
  claim if result.contains("costs more") and before.calls > 0 {
    after.time * before.calls > before.time * after.calls
  }

  claim if result.contains("costs less") and after.calls > 0 {
    after.time * before.calls < before.time * after.calls
  }

  claim if result.contains("new") {
    member.found.before.is_empty() and member.found.doubt is none
  }

  claim if result.contains("gone") { member.found.after.is_empty() and member.found.doubt is none }

  is_certain = member.found.doubt is none
  if member.found.before.is_empty() {
    return if is_certain { "new: it didn't run before" } else { "only found in the later run" }
  }

  if member.found.after.is_empty() {
    return if is_certain { "gone: it no longer runs" } else { "only found in the earlier run" }
  }

  change = member.change
  if change.added() == 0 { return "took the same time" }

  // A pool's average call would seem to cost more whenever a costly namesake joined it.
  if member.found.doubt == :pooled {
    return if change.added() > 0 { "took longer in all" } else { "took less time in all" }
  }

  if change.added() > 0 {
    cause(change.before, change.after).of_slowdown
  } else {
    cause(change.after, change.before).of_speedup
  }
}

// The figures are in ticks. Whatever rounding them did has a line of its own, so that they add up
// exactly as they're printed.
fn Page.add_summary(edit self, account: Account, difference: Int, slowdowns: Int, speedups: Int) {
  @add_heading("Account")
  @add(@unit.signed(slowdowns), account.slowdowns.size.with_noun("slowdown"))
  @add(@unit.signed(speedups), account.speedups.size.with_noun("speedup"))
  var printed = slowdowns + speedups
  printed += @add_amount(
    account.within_noise,
    "unexplained: changes within the noise threshold of {units.time(account.noise)} each",
  )
  if @unit.ticks(account.unrecorded) != 0 {
    printed += @add_amount(
      account.unrecorded,
      "unexplained: time that the profiles give to no function",
    )
  }

  @add_total(difference, printed)
}

fn Page.add_total(edit self, difference: Int, printed: Int) {
  if printed != difference { @add(@unit.signed(difference - printed), "rounding") }
  @add(@unit.signed(difference), "in all")
}

fn Page.add_unranked(edit self, account: Account) {
  entries = account.unranked(@compared, @detail.top)
  if entries.is_empty() { return }

  @add_heading("Not ranked")
  shown = entries.first_items(@detail.top)
  for entry in shown {
    member = entry.member
    if member.change.added().abs() > account.noise {
      @add_hidden_member("", entry, account.noise)
    } else {
      @add("", labels.of_member(@compared, member))
      before = @unit.time(member.change.before.time)
      after = @unit.time(member.change.after.time)
      @note("own time {before} -> {after}, but a namesake could be hiding its change")
    }
  }

  if entries.size > shown.size {
    @add("", "{(entries.size - shown.size).with_commas()} more (see --top)")
  }
}

// Its figure stays out of the left column, where its recursion is already counted.
fn Page.add_hidden_member(edit self, prefix: Str, entry: Unranked, noise: Int) {
  member = entry.member
  label = labels.of_member(@compared, member)
  @add("", "{prefix}{@unit.difference(member.change.added())}  {label}: {reason(member)}")
  if entry.net.abs() > noise {
    @note("its recursion as a whole changed by {@unit.difference(entry.net)}")
  } else {
    @note("the rest of its recursion cancels this")
  }
}

fn Page.add_checks(edit self, title: Str, run: Profile) {
  flaws = audit.flaws(run)
  verdict = if flaws.is_empty() { "its times add up" } else { warning }
  @add("", "{title}: {verdict}")
  shown = flaws.first_items(@detail.top)
  for flaw in shown {
    place = flaw.position.map(at => labels.of_site(run.functions[at].site)) else "the whole run"
    @note("{place}: {gap_text(flaw.gap)}")
  }

  if flaws.size > shown.size {
    @note("{(flaws.size - shown.size).with_commas()} more (see --top)")
  }

  if run.functions.size > 1 and not profile.has_caller_records(run.functions) {
    @note("it records no callers, so it shows no recursions or callers' shares")
  }
}

fn gap_text(gap: Gap) -> Text {
  match gap {
    :extra_calls(count) => "its callers made {count.with_noun("call")} more than it got"
    :callers_disagree(time) => "its own time is {units.time(time)} off from its callers' records"
    :missing_time(time) => "{units.time(time)} of its time is in no function's record"
    :less_than_parts(time) => "it took {units.time(time)} less than its parts add up to"
  }
}

// Returns the figure that it printed, in ticks.
fn Page.add_amount(edit self, nanoseconds: Int, text: Str) -> Int {
  ticks = @unit.ticks(nanoseconds)
  @add(@unit.signed(ticks), text)
  ticks
}

fn Page.add_heading(edit self, title: Str) {
  @add("", "")
  @add("", title.upper_ascii())
}

fn Page.note(edit self, text: Str) { @add("", "   {text}") }

// Names come from the profiles, so they could hold anything.
fn Page.add(edit self, figure: Str, text: Str) {
  @rows.push(Row { figure, text: printf.replace_control_chars(text) })
}

fn Page.text(self) -> Text {
  width = @rows.map(row => row.figure.size).max() else 0
  @rows.map(row => "{"{row.figure.pad_start(width)}  {row.text}".trim_end()}\n").join("")
}
