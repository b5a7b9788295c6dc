import ./recording { run_of }

fn pairs(before: [Text], after: [Text]) -> List<Text> {
  earlier_paths(Set.of(before), Set.of(after)).map((to, from) => "{from} {to}").sorted()
}

expect pairs(["/41/job.py", "~"], ["/42/job.py", "~"]) == ["/41/job.py /42/job.py"]
expect pairs(["job.py"], [`C:\src\job.py`]) == [`job.py C:\src\job.py`]
expect pairs(["/41/a.py"], ["/41/b.py"]) == []

test "the longest shared ending wins" {
  expect pairs(["/41/x/util.py", "/41/util.py"], ["/42/util.py", "/42/x/util.py"])
    == ["/41/util.py /42/util.py", "/41/x/util.py /42/x/util.py"]
}

test "a tie, or a file that both runs have, pairs nothing" {
  expect pairs(["a/util.py"], ["b/util.py", "c/util.py"]) == []
  expect pairs(["a/util.py"], ["a/util.py", "b/util.py"]) == []
}

table Routine | function: Str | is_telling: Bool {
  top_level   | "<module>"    | false
  anonymous   | "<lambda>"    | false
  initializer | "__init__"    | false
  load        | "load"        | true
  private     | "_save"       | true
}

type Folder = a | b | c
data File { folder: Folder, first: Routine, others: List<Routine> }

fn File.routines(self) -> List<Routine> { [@first] + @others.first_items(2) }

fn File.telling(self) -> Set<Routine> { Set.of(@routines().filter(routine => routine.is_telling)) }

fn path_of(run: Str, number: Int, file: File) -> Text {
  "/{run}{number}/{file.folder.name}/utils.py"
}

fn run_with(run: Str, files: [File]) -> Profile {
  var stacks = List<Text>()
  for number, file in files {
    for routine in file.routines() {
      stacks.push("{path_of(run, number, file)}:{routine.function}:1 1 5")
    }
  }

  run_of(stacks)
}

test "files that share only their name need a telling function's name in common, or none" (
  earlier: List<File>,
  later: List<File>,
) {
  gone = earlier.first_items(each(1, 3))
  added = later.first_items(each(1, 3))
  moves = Moves(run_with("old", gone), run_with("new", added))
  for from, old_file in gone {
    for to, new_file in added {
      old_path = path_of("old", from, old_file)
      new_path = path_of("new", to, new_file)
      may_match = old_file.folder == new_file.folder
        or old_file.telling().has_any(new_file.telling())
        or (old_file.telling().is_empty() and new_file.telling().is_empty())
      is_matched = moves.earlier_paths.get(new_path) == old_path
      if gone.size == 1 and added.size == 1 { expect is_matched == may_match }
      expect may_match or not is_matched

      // Between two files that stay unmatched, every name in common is uncertain.
      if moves.earlier_paths.has(new_path) or moves.earlier_paths.values().has(old_path) {
        continue
      }

      for routine in old_file.routines().filter(routine => new_file.routines().has(routine)) {
        expect moves.lookalikes.has((old_path, "{routine.function}"))
        expect moves.lookalikes.has((new_path, "{routine.function}"))
      }
    }
  }
}
