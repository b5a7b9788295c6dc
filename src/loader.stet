// Asks Python's pstats for what's in a saved profile. loader.py answers the port. Nothing here has
// been checked yet: profile.stet does that.
import grants

// Where a function is defined. A built-in one has the file "~" and the line 0.
pub data Site { file: Text, line: Int, name: Text }

// `own` leaves out the time spent in other functions, and `cumulative` includes it.
pub data Seconds { own: F64, cumulative: F64 }

// The calls that a function got from the one at the position `caller`. cProfile times them, but the
// older `profile` module only counts them.
pub data CallerRecord { caller: Int, calls: Int, seconds: Seconds? }

pub data FunctionRecord {
  site: Site,
  calls: Int,
  primitive_calls: Int,  // The calls that weren't inside another call of this function.
  seconds: Seconds,
  callers: List<CallerRecord>,
}

pub data Unreadable { reason: Text }

pub port Pstats {
  load(folder: grants.Readable, name: Str) readonly -> List<FunctionRecord> fails Unreadable
}
