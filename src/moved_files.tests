fn pairs(before: [Text], after: [Text]) -> List<Text> {
  earlier_paths(Set.of(before), Set.of(after)).map((to, from) => "{from} {to}").sorted()
}

expect pairs(["/41/job.py", "~"], ["/42/job.py", "~"]) == ["/41/job.py /42/job.py"]
expect pairs(["job.py"], [`C:\src\job.py`]) == [`job.py C:\src\job.py`]
expect pairs(["/41/a.py"], ["/41/b.py"]) == []

test "the longest shared ending wins" {
  expect pairs(["/41/x/util.py", "/41/util.py"], ["/42/util.py", "/42/x/util.py"])
    == ["/41/util.py /42/util.py", "/41/x/util.py /42/x/util.py"]
}

test "a tie, or a file that both runs have, pairs nothing" {
  expect pairs(["a/util.py"], ["b/util.py", "c/util.py"]) == []
  expect pairs(["a/util.py"], ["a/util.py", "b/util.py"]) == []
}
