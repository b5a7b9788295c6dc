// Finds reasons to doubt a family's matches that only show in the rest of the two profiles.
part of matching

data Evidence {
  moved: Set<Text>,  // The files that have another path in the later run.
  lookalikes: Set<(Text, Text)>,
  last_unmoved: Map<Text, Int>,  // For each file, the last line where a function stayed put.
  has_lost_time: Bool,
}

fn Evidence.new(
  before: Profile,
  after: Profile,
  earlier_paths: Map<Text, Text>,
  take lookalikes: Set<(Text, Text)>,
  families: Map<Identity, Family>,
) -> Evidence {
  Evidence {
    moved: Set.of(earlier_paths.values()),
    lookalikes,
    last_unmoved: last_unmoved(families),
    has_lost_time: has_lost_time(before) or has_lost_time(after),
  }
}

// Namesakes and lambdas are left out, since one can land on another's line.
fn last_unmoved(families: Map<Identity, Family>) -> Map<Text, Int> {
  var lines = Map<Text, Int>()
  for identity, family in families {
    if identity.name.starts_with("<") { continue }
    if family.before is [before] and family.after is [after] and before.line == after.line {
      edit last = lines.get_or_insert(identity.file, after.line)
      last = max(last, after.line)
    }
  }

  lines
}

fn has_lost_time(run: Profile) -> Bool {
  run.total - run.recorded > profile.negligible_time(run.total)
}

fn Evidence.doubt(self, identity: Identity, family: Family) -> Doubt? {
  claim if @moved.has(identity.file) { result is not none }

  if @moved.has(identity.file) { return :other_path }
  if family.before.is_empty() or family.after.is_empty() {
    return if @lookalikes.has((identity.file, identity.name)) { :other_file } else { none }
  }

  if @may_share_site(identity) { return :shared_site }
  if @is_out_of_step(identity, family) { :out_of_step } else { none }
}

// An edit that moves a function mostly moves all that's below it. If it didn't, these may be the
// methods of two classes, one from each run.
fn Evidence.is_out_of_step(self, identity: Identity, family: Family) -> Bool {
  family.before is [before]
    and family.after is [after]
    and before.line != after.line
    and identity.name != "<module>"
    and @last_unmoved.get(identity.file) is some(line)
    and line > min(before.line, after.line)
}

// cProfile keeps only one of the functions that share a file, a line and a name, and not always the
// same one. All generated code, such as each dataclass's `__init__`, is in "<string>". Lambdas and
// comprehensions seldom share a line, so they're only doubted if some record is known to be lost.
fn Evidence.may_share_site(self, identity: Identity) -> Bool {
  is_generated = identity.file == "<string>"

  // `cProfile.run` starts every profile with such a module.
  if identity.name == "<module>" { return is_generated and @has_lost_time }
  is_generated or (@has_lost_time and identity.name.starts_with("<") and identity.file != "~")
}
