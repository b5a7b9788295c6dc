// Finds reasons to doubt a family's matches that only show in the rest of the two profiles.
part of matching

data Evidence {
  moved: Set<Text>,  // The files that have another path in the later run.
  has_lost_time: Bool,
}

fn Evidence.new(before: Profile, after: Profile, earlier_paths: Map<Text, Text>) -> Evidence {
  Evidence {
    moved: Set.of(earlier_paths.values()),
    has_lost_time: has_lost_time(before) or has_lost_time(after),
  }
}

fn has_lost_time(run: Profile) -> Bool {
  run.total - run.recorded > profile.negligible_time(run.total)
}

fn Evidence.doubt(self, identity: Identity, family: Family) -> Doubt? {
  claim if @moved.has(identity.file) { result is not none }

  if @moved.has(identity.file) { return :other_path }
  if family.before.is_empty() or family.after.is_empty() { return none }
  if @may_share_site(identity) { :shared_site } else { none }
}

// cProfile keeps only one of the functions that share a file, a line and a name, and not always the
// same one. All generated code, such as each dataclass's `__init__`, is in "<string>". Lambdas and
// comprehensions seldom share a line, so they're only doubted if some record is known to be lost.
fn Evidence.may_share_site(self, identity: Identity) -> Bool {
  is_generated = identity.file == "<string>"

  // `cProfile.run` starts every profile with such a module.
  if identity.name == "<module>" { return is_generated and @has_lost_time }
  is_generated or (@has_lost_time and identity.name.starts_with("<") and identity.file != "~")
}
