// What the report calls functions and groups.
import ./comparison { Comparison, Member }
import ./loader { Site }
import ./matching
import ./profile { Profile }

// As in "parse (job.py:14, was line 10) [uncertain match]".
pub fn of_member(compared: Comparison, member: Member) -> Text {
  before = sites(compared.before.profile, member.found.before)
  after = sites(compared.after.profile, member.found.after)
  var label = of_sites(if after.is_empty() { before } else { after }, former_place(before, after))
  if member.found.doubt is not none { label.add(" [uncertain match]") }
  label
}

// A recursion is named after the member that changed most in the direction that the group did.
pub fn of_group(compared: Comparison, group: Size) -> Text {
  direction = if compared.changes[group].added() < 0 { -1 } else { 1 }
  members = compared.members[group].sorted_by(member => -direction * member.change.added())
  first = of_member(compared, members[0])
  if members.size == 1 { return first }

  // A wrong match anywhere in the group could have moved time into it or out of it.
  others = members[1..]
  has_guess = others.any(member => member.found.doubt is not none)
  mark = if has_guess { " [has uncertain matches]" } else { "" }
  "{first} and {others.size.with_noun("other")} in a recursion{mark}"
}

pub fn of_site(site: Site) -> Text { of_sites([site], "") }

fn sites(run: Profile, positions: [Size]) -> List<Site> {
  positions.map(position => copy run.functions[position].site)
}

fn of_sites(namesakes: [Site], note: Str) -> Text {
  name = matching.stable_name(namesakes[0].name)
  file = namesakes[0].file
  if file == "~" { name } else { "{name} ({file}:{lines(namesakes)}{note})" }
}

fn former_place(before: [Site], after: [Site]) -> Text {
  if before.is_empty() or after.is_empty() { return "" }
  if before[0].file != after[0].file { return ", was {before[0].file}:{lines(before)}" }
  if lines(before) == lines(after) { "" } else { ", was line {lines(before)}" }
}

fn lines(namesakes: [Site]) -> Text { namesakes.map(site => "{site.line}").join(",") }
