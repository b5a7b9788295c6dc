// Two runs are often made in different checkouts or environments, so that /builds/41/job.py in one
// is /builds/42/job.py in the other.

data Namesakes { before: List<Text> = [], after: List<Text> = [] }

// For a path that only the later run has, gives the path that only the earlier run has and that
// ends most like it. They need the same file name at least, and a tie pairs nothing.
pub fn earlier_paths(before: Set<Text>, after: Set<Text>) -> Map<Text, Text> {
  // A file that both runs have is never taken for another.
  claim every new_path, old_path in result { not before.has(new_path) and not after.has(old_path) }

  var gone = before.difference(after).keys(), added = after.difference(before).keys()
  var earlier = Map<Text, Text>()
  deepest = gone.map(path => parts(path).size).max() else return earlier
  for depth in reverse 1..=deepest {
    invariant every path in gone { not after.has(path) }
    invariant every path in added { not before.has(path) }
    invariant every new_path, old_path in earlier {
      not before.has(new_path) and not after.has(old_path)
    }

    var by_ending = Map<List<Text>, Namesakes>()
    for path in gone {
      invariant every _, namesakes in by_ending {
        namesakes.after.is_empty() and every other in namesakes.before { not after.has(other) }
      }

      by_ending.get_or_insert(ending(path, depth), Namesakes {}).before.push(path)
    }

    for path in added {
      invariant every _, namesakes in by_ending {
        (every other in namesakes.after { not before.has(other) })
          and every other in namesakes.before { not after.has(other) }
      }

      by_ending.get_or_insert(ending(path, depth), Namesakes {}).after.push(path)
    }

    var taken = Set<Text>()
    for _, namesakes in by_ending {
      if namesakes.before is [old_path] and namesakes.after is [new_path] {
        earlier[new_path] = old_path
        taken.add(old_path)
      }
    }

    gone.retain(path => not taken.has(path))
    added.retain(path => not earlier.has(path))
  }

  earlier
}

// A profile may come from Windows.
const separators = ascii_set(`/\`)

fn parts(path: Str) -> List<Text> { path.split_in(separators).map(part => "{part}") }

fn ending(path: Str, depth: Size) -> List<Text> { copy parts(path).last_items(depth) }
