// where-time-went FOLDER BEFORE AFTER [OPTIONS]
//
// Loads two Python profiles, and prints an account of the difference between them.
import cli
import grants
import io
import system
import ./account { Account }
import ./comparison { Comparison }
import ./loader { Pstats }
import ./profile { Profile }
import ./report

// Compares two Python profiles, and shows which functions account for a slowdown.
data Options {
  folder: cli.File,  // the folder that holds the profiles
  before: Text,      // the earlier profile's name in that folder
  after: Text,       // the later profile's name
  // leave changes up to this unexplained, as in 50ms (default: 0.5% of the longer run)
  noise: Noise?,
  top: report.Limit = 5,    // how many entries to show in each list
  depth: report.Limit = 5,  // how many levels of callers to show
}

type Noise = Duration where 0 <= it.micros() <= profile.max_amount / 1000, "is negative or too long"

Options is cli.Cli {
  folder as "FOLDER", before as "BEFORE", after as "AFTER", noise as "--noise TIME"
}

type Failure { exit_code: u8, message: Text }

fn load(folder: grants.Readable, folder_name: Str, name: Str) -> Profile {
  Profile.from_records(Pstats.load(folder, name)) catch e {
    reason = match e {
      loader.Unreadable(unreadable) => copy unreadable.reason
      profile.Damage(damage) => "{damage.message}"
    }

    fail Failure { exit_code: 1, message: "can't use {name} in {folder_name}: {reason}" }
  }
}

fn run(options: Options) {
  folder = grants.readable(options.folder.path())
  before = load(folder, options.folder.text(), options.before)
  after = load(folder, options.folder.text(), options.after)
  compared = Comparison(before, after)
  noise = if options.noise is some(time) {
    time.micros() * 1000
  } else {
    account.default_noise(compared)
  }

  text = report.render(compared, Account(compared, noise), report.Detail {
    top: options.top,
    depth: options.depth,
  })

  io.write_stdout(text) catch e {
    fail Failure { exit_code: 3, message: "the report is incomplete: {e}" }
  }
}

fn main() -> u8 {
  options = cli.read<Options>("where-time-went") catch e { return cli.report(e) }
  run(options) catch failure {
    return io.report(failure.exit_code, "where-time-went: {system.unquoted_line(failure.message)}")
  }

  0
}
