// where-time-went FOLDER BEFORE AFTER [OPTIONS]
//
// Loads two Python profiles, and prints an account of the difference between them.
import cli
import grants
import io
import system
import ./account { Account }
import ./bill { Bill }
import ./comparison { Comparison }
import ./loader { Pstats }
import ./ownership
import ./profile { Profile }
import ./report

// Compares two Python profiles, and shows which functions account for a slowdown.
data Options {
  folder: cli.File,  // the folder that holds the profiles
  before: Text,      // the earlier profile's name in that folder
  after: Text,       // the later profile's name
  // leave changes up to this unexplained, as in 50ms (default: 0.5% of the longer run)
  noise: Noise?,
  top: report.Limit = 5,    // how many entries to show in each list
  depth: report.Limit = 5,  // how many levels of callers to show
  // charge the time to your own code, which is this file or folder as the profiles have it
  mine: List<Text> = [],
  brief: Bool,  // print one line for each slowdown, to paste into a message
}

type Noise = Duration where 0 <= it.micros() <= profile.max_amount / 1000, "is negative or too long"

Options is cli.Cli {
  folder as "FOLDER",
  before as "BEFORE",
  after as "AFTER",
  noise as "--noise TIME",
  mine as "--mine PATH"
}

type Failure { exit_code: u8, message: Text }

fn load(folder: grants.Readable, folder_name: Str, name: Str) -> Profile {
  Profile.from_records(Pstats.load(folder, name)) catch e {
    reason = match e {
      loader.Unreadable(unreadable) => copy unreadable.reason
      profile.Damage(damage) => "{damage.message}"
    }

    fail Failure { exit_code: 1, message: "can't use {name} in {folder_name}: {reason}" }
  }
}

fn my_files(compared: Comparison, paths: [Text]) -> Set<Text>? {
  if paths.is_empty() { return none }

  ownership.my_files(compared.before.profile, compared.after.profile, paths) catch e {
    unused = e.paths.map(path => "--mine {path}").join(" or ")
    fail Failure { exit_code: 2, message: "no file in either profile is selected by {unused}" }
  }
}

// A profile can spell a script's path unlike its modules', so that one --mine misses it.
fn suggest_scripts(compared: Comparison, mine: Set<Text>) {
  earlier = ownership.scripts_left_out(compared.before.profile, mine)
  later = ownership.scripts_left_out(compared.after.profile, mine)
  for path in Set.of(earlier + later) {
    hint = "{path} spans a run but isn't counted as yours; if it is, add --mine {path}"
    Log.line("where-time-went: {system.unquoted_line(hint)}")
  }
}

fn run(options: Options) {
  folder = grants.readable(options.folder.path())
  before = load(folder, options.folder.text(), options.before)
  after = load(folder, options.folder.text(), options.after)
  compared = Comparison(before, after)
  noise = if options.noise is some(time) {
    time.micros() * 1000
  } else {
    account.default_noise(compared)
  }

  mine = my_files(compared, options.mine)
  bill = mine.map(files => Bill(compared, files, noise))
  detail = report.Detail { top: options.top, depth: options.depth }
  findings = Account(compared, noise)
  text = if options.brief {
    report.render_brief(compared, findings, detail, bill)
  } else {
    report.render(compared, findings, detail, bill)
  }

  io.write_stdout(text) catch e {
    fail Failure { exit_code: 3, message: "the report is incomplete: {e}" }
  }

  if mine is some(files) and bill is some(charges) and charges.nobody.added.abs() > noise {
    suggest_scripts(compared, files)
  }
}

fn main() -> u8 {
  options = cli.read<Options>("where-time-went") catch e { return cli.report(e) }
  run(options) catch failure {
    return io.report(failure.exit_code, "where-time-went: {system.unquoted_line(failure.message)}")
  }

  0
}
