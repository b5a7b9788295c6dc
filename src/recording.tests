// Makes profiles for tests from a list of stacks, the way that cProfile would have recorded them.
import ./loader { Site }
import ./profile { Caller, Function, Profile, Times }

pub const ms = 1_000_000

// A name is "f", "f:12" or "lib.py:f:12". The file is job.py and the line is 1 unless it says.
pub fn site(text: Str) -> Site {
  match text.split(':').list() {
    [name] => Site { file: "job.py", line: 1, name }
    [name, line] => Site { file: "job.py", line: number(line), name }
    [file, name, line] => Site { file, line: number(line), name }
    else => panic("bad name in a test")
  }
}

fn number(digits: Str) -> Int { digits.to_int() else panic("bad number in a test") }

// Reads milliseconds, as in "20" or "0.4".
fn nanoseconds(figure: Str) -> Int {
  (whole, fraction) = figure.cut('.')
  number(whole + (fraction else "").pad_end(6, '0'))
}

// The innermost function was called `calls` times from the rest of the stack, and those calls spent
// `own` nanoseconds in it.
pub data Stack { sites: List<Site>, calls: Int, own: Int }

// Each line is a stack, a count and milliseconds. "main parse 3 20" says that main called parse 3
// times, for 20 ms in all. A function that no line ends with is given one call, which took no time.
pub fn run_of(lines: [Text]) -> Profile {
  record(lines.map(line => {
    words = line.words().list()
    Stack {
      sites: words[..words.size - 2].map(site),
      calls: number(words[words.size - 2]),
      own: nanoseconds(words[words.size - 1]),
    }
  }))
}

pub fn record(stacks: [Stack]) -> Profile {
  var frames = Map<List<Site>, (Int, Int)>()
  for stack in stacks {
    edit frame = frames.get_or_insert(stack.sites, (0, 0))
    frame = (frame.0 + stack.calls, frame.1 + stack.own)
  }

  for stack in stacks {
    for depth in 1..stack.sites.size { _ = frames.get_or_insert(copy stack.sites[..depth], (1, 0)) }
  }

  all = frames.map((sites, frame) => Stack { sites, calls: frame.0, own: frame.1 })
  sites = Set.of(all.flat_map(stack => copy stack.sites)).keys()
  Profile.of(sites.map(callee => {
    (calls, times) = measure(all, [callee])
    var callers = List<Caller>()
    for position, caller in sites {
      (edge_calls, edge_times) = measure(all, [caller, callee])
      if edge_calls > 0 {
        callers.push(Caller { position, calls: edge_calls, times: edge_times })
      }
    }

    primitive_calls = all.sum(stack => {
      if stack.sites.find(callee) == stack.sites.size - 1 { stack.calls } else { 0 }
    })

    Function { site: callee, calls, primitive_calls, times, callers }
  })) catch _ {
    panic("a test's profile is too large")
  }
}

// Measures a function, or a caller and its callee. A stack counts once, however often they're on
// it.
fn measure(stacks: [Stack], chain: [Site]) -> (Int, Times) {
  var calls = 0, own = 0, cumulative = 0
  for stack in stacks {
    if stack.sites.last_items(chain.size) == chain {
      calls += stack.calls
      own += stack.own
    }

    for start in 0..stack.sites.size {
      if stack.sites[start..].first_items(chain.size) == chain {
        cumulative += stack.own
        break
      }
    }
  }

  (calls, Times { own, cumulative })
}

// Generated runs draw on few functions, so that they often recurse and share names.
pub type Name = parse | walk | emit
pub data Frame { name: Name, is_namesake: Bool }
pub data Sample { frames: List<Frame>, extra_calls: u8, own: u32 }

pub fn frame_site(frame: Frame) -> Site {
  line = 10 + 20 * Int(frame.name) + (if frame.is_namesake { 10 } else { 0 })
  Site { file: "job.py", line, name: frame.name.name }
}

pub fn stack_of(sample: Sample) -> Stack {
  Stack {
    sites: [site("main")] + sample.frames.first_items(6).map(frame_site),
    calls: 1 + Int(sample.extra_calls),
    own: sample.own,
  }
}

pub fn sampled(samples: [Sample]) -> Profile { record(samples.map(stack_of)) }

// Returns a profile like this one, but for a change to its functions' records.
pub fn edited(run: Profile, change: fn(edit List<Function>)) -> Profile {
  var functions = copy run.functions
  change(edit functions)
  Profile.of(functions)
}

// The same, for a change that's made to each record.
pub fn with_each(run: Profile, change: fn(edit Function)) -> Profile {
  edited(run, functions => {
    for edit function in functions { change(edit function) }
  })
}

// The older `profile` module only counts each caller's calls. `only` limits that to the calls to
// functions of these names.
pub fn without_caller_times(run: Profile, only: List<Text>? = none) -> Profile {
  with_each(run, function => {
    if only is some(names) and not names.has(function.site.name) { return }
    for edit caller in function.callers { caller.times = none }
  })
}

pub fn without_callers(run: Profile) -> Profile {
  with_each(run, function => function.callers.clear())
}

// Where two functions have one site, cProfile keeps one's record, and lists it as the caller of
// both's callees.
pub fn with_lost_record(run: Profile, lost: Str, kept: Str) -> Profile {
  [from, to] = [lost, kept].map(name => {
    run.functions.find_where(function => function.site.name == name) else panic("it didn't run")
  }) else never

  edited(run, functions => {
    functions.remove(from)
    for edit function in functions {
      for edit caller in function.callers {
        if caller.position == from { caller.position = to }
        if caller.position > from { caller.position -= 1 }
      }
    }
  })
}
