// Decides which files are the user's own. All else is outside code.
import ./moved_files { Moves, separators }
import ./profile { Profile }

// These paths select no file in either profile.
pub data Unused { paths: List<Text> }

// Returns the files that the paths select, and those that they're matched with in the other run.
pub fn my_files(before: Profile, after: Profile, paths: [Text]) -> Set<Text> {
  files = moved_files.files(before).union(moved_files.files(after))
  unused = paths.filter(path => not files.any(file => selects(path, file)))
  if not unused.is_empty() { fail Unused { paths: unused } }

  var mine = files.filter(file => paths.any(path => selects(path, file)))
  for later, earlier in Moves(before, after).earlier_paths {
    if mine.has(later) or mine.has(earlier) { mine.extend([later, earlier]) }
  }

  mine
}

// Finds the files that look like the user's script, but aren't theirs: those whose top level spans
// a run.
pub fn scripts_left_out(run: Profile, mine: Set<Text>) -> List<Text> {
  tolerance = profile.negligible_time(run.total)
  run.functions.filter_map(function => {
    site = function.site
    is_script = site.name == "<module>"
      and not site.file.starts_with("<")
      and run.total - function.times.cumulative <= tolerance
    if is_script and not mine.has(site.file) { copy site.file } else { none }
  })
}

fn selects(path: Str, file: Str) -> Bool {
  // A profile gives built-ins the file "~".
  if path.is_empty() or file == "~" { return false }

  below = file.strip_prefix(without_final_slashes(path)) else return false
  if below.is_empty() { return true }
  names = below.split_in(separators).list()
  folders = names[..names.size - 1]
  separators.has(below[0]) and not folders.any(name => name is "site-packages" | "dist-packages")
}

fn without_final_slashes(path: Str) -> Str {
  last = path.bytes.find_last_where(byte => not separators.has(byte)) else return ""
  path[..last + 1]
}
