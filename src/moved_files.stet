// Two runs are often made in different checkouts or environments, so that /builds/41/job.py in one
// is /builds/42/job.py in the other.
import ./profile { Profile }

pub data Moves {
  // For each file that moved, its later path and its earlier one.
  earlier_paths: Map<Text, Text>,

  // The path and name of each function whose file wasn't paired by its path, if such a file of the
  // other run has the same name and a function of the same name.
  lookalikes: Set<(Text, Text)>,
}

// Pairs files by their paths, and where those tie, by a function that only two of them have.
pub fn Moves.new(before: Profile, after: Profile) -> Moves {
  // A file that both runs have is never taken for another.
  claim every function in before.functions { not result.earlier_paths.has(function.site.file) }
  claim every function in after.functions {
    every _, path in result.earlier_paths { path != function.site.file }
  }

  before_files = files(before)
  after_files = files(after)
  contents = Contents {
    before: telling_names(before, after_files),
    after: telling_names(after, before_files),
  }

  var earlier = earlier_paths(before_files, after_files)
  earlier.retain((new_path, old_path) => contents.may_pair(old_path, new_path))

  taken = Set.of(earlier.values())
  unpaired = Unpaired {
    gone: by_names(before, path => not after_files.has(path) and not taken.has(path)),
    added: by_names(after, path => not before_files.has(path) and not earlier.has(path)),
  }

  unpaired.settle_ties(edit earlier, contents)
  Moves { earlier_paths: earlier, lookalikes: unpaired.lookalikes() }
}

// The files that only one run has, and that their paths didn't pair.
data Unpaired { gone: Map<Names, Set<Text>>, added: Map<Names, Set<Text>> }

// Pairs two files of one name if no other has some function that both do.
fn Unpaired.settle_ties(self, edit earlier: Map<Text, Text>, contents: Contents) {
  claim every new_path, old_path in earlier {
    (old earlier).get(new_path) == old_path or @lists(old_path, new_path)
  }

  var taken = Set<Text>()
  for names, old_paths in @gone {
    new_paths = @added.get(names) else continue
    if old_paths.keys() is [old_path] and new_paths.keys() is [new_path] {
      if taken.has(old_path) or earlier.has(new_path) { continue }
      if not contents.may_pair(old_path, new_path) { continue }
      earlier[new_path] = old_path
      taken.add(old_path)
    }
  }
}

spec fn Unpaired.lists(self, old_path: Text, new_path: Text) -> Bool {
  (any _, paths in @gone { paths.has(old_path) }) and any _, paths in @added { paths.has(new_path) }
}

fn Unpaired.lookalikes(self) -> Set<(Text, Text)> {
  var found = Set<(Text, Text)>()
  for names, old_paths in @gone {
    new_paths = @added.get(names) else continue
    for path in old_paths.union(new_paths) { found.add((path, names.function)) }
  }

  found
}

// The telling names in each file that only one run has. A file with none is left out.
data Contents { before: Map<Text, Set<Text>>, after: Map<Text, Set<Text>> }

// Unrelated files often have the same name, so that isn't enough without a folder's or a
// function's.
fn Contents.may_pair(self, old_path: Str, new_path: Str) -> Bool {
  if ending(old_path, 2) == ending(new_path, 2) { return true }

  old_names = @before.get(old_path) else return not @after.has(new_path)
  @after.get(new_path) is some(new_names) and old_names.has_any(new_names)
}

// Names such as `<module>` and `__init__` tell nothing, since almost any file has them.
fn telling_names(run: Profile, other_files: Set<Text>) -> Map<Text, Set<Text>> {
  var names = Map<Text, Set<Text>>()
  for function in run.functions {
    site = function.site
    if other_files.has(site.file) or site.name.starts_with("<") or site.name.starts_with("__") {
      continue
    }

    names.get_or_insert(site.file, Set()).add(site.name)
  }

  names
}

data Names { file: Text, function: Text }

// Lists the wanted paths under their file's name and that of each function in it.
fn by_names(run: Profile, is_wanted: pure fn(Text) -> Bool) -> Map<Names, Set<Text>> {
  claim every _, paths in result {
    every path in paths { is_wanted(path) }
  }

  var found = Map<Names, Set<Text>>()
  for function in run.functions {
    site = function.site
    if not is_wanted(site.file) { continue }
    names = Names { file: ending(site.file, 1).join(""), function: site.name }
    found.get_or_insert(names, Set()).add(site.file)
  }

  found
}

pub fn files(run: Profile) -> Set<Text> {
  claim every function in run.functions { result.has(function.site.file) }

  Set.of(run.functions.map(function => copy function.site.file))
}

// The paths in each run that end alike.
data SameEnding { before: List<Text> = [], after: List<Text> = [] }

// For a path that only the later run has, gives the path that only the earlier run has and that
// ends most like it. They need the same file name at least, and a tie pairs nothing.
fn earlier_paths(before: Set<Text>, after: Set<Text>) -> Map<Text, Text> {
  claim every new_path, old_path in result { not before.has(new_path) and not after.has(old_path) }

  var gone = before.difference(after).keys(), added = after.difference(before).keys()
  var earlier = Map<Text, Text>()
  deepest = gone.map(path => parts(path).size).max() else return earlier
  for depth in reverse 1..=deepest {
    invariant every path in gone { not after.has(path) }
    invariant every path in added { not before.has(path) }
    invariant every new_path, old_path in earlier {
      not before.has(new_path) and not after.has(old_path)
    }

    var by_ending = Map<List<Text>, SameEnding>()
    for path in gone {
      invariant every _, alike in by_ending {
        alike.after.is_empty() and every other in alike.before { not after.has(other) }
      }

      by_ending.get_or_insert(ending(path, depth), SameEnding {}).before.push(path)
    }

    for path in added {
      invariant every _, alike in by_ending {
        (every other in alike.after { not before.has(other) })
          and every other in alike.before { not after.has(other) }
      }

      by_ending.get_or_insert(ending(path, depth), SameEnding {}).after.push(path)
    }

    var taken = Set<Text>()
    for _, alike in by_ending {
      if alike.before is [old_path] and alike.after is [new_path] {
        earlier[new_path] = old_path
        taken.add(old_path)
      }
    }

    gone.retain(path => not taken.has(path))
    added.retain(path => not earlier.has(path))
  }

  earlier
}

// A profile may come from Windows.
pub const separators = ascii_set(`/\`)

fn parts(path: Str) -> List<Text> { path.split_in(separators).map(part => "{part}") }

fn ending(path: Str, depth: Size) -> List<Text> { copy parts(path).last_items(depth) }
