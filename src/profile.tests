import ./recording { ms, run_of, site }

fn function_record(
  own: F64,
  cumulative: F64,
  calls: Int = 1,
  caller: Int? = none,
) -> FunctionRecord {
  var callers = List<CallerRecord>()
  if caller is some(position) {
    callers.push(CallerRecord { caller: position, calls, seconds: none })
  }

  seconds = Seconds { own, cumulative }
  FunctionRecord { site: site("f"), calls, primitive_calls: 1, seconds, callers }
}

test "recursive time counts once in the total" {
  expect run_of(["main 1 5", "main even odd even 4 10", "main even odd 2 20"]).total == 35 * ms
}

test "time that only the outermost calls show is in the total" {
  profile = Profile.from_records([
    function_record(1.0, 5.0),
    function_record(1.0, 1.0, caller: 0),
    function_record(2.0, 2.0),
  ])
  expect profile.recorded == 4000 * ms and profile.total == 7000 * ms
}

test "without caller records, nested calls aren't added together" {
  profile = Profile.from_records([function_record(1.0, 3.0), function_record(2.0, 2.0)])
  expect profile.total == 3000 * ms
}

test "numbers that can't be right are refused" {
  bad = each(-0.001, 1e10, F64.infinity(), F64.infinity() - F64.infinity())
  expect Profile.from_records([function_record(bad, 1.0)]) fails :bad_time
  expect Profile.from_records([function_record(1.0, bad)]) fails :bad_time
  expect Profile.from_records([function_record(1.0, 1.0, calls: -1)]) fails :bad_count
  expect Profile.from_records([
    function_record(1.0, 1.0, caller: each(-1, 1)),
  ]) fails :unknown_caller
  expect Profile.from_records([
    function_record(9e8, 9e8),
    function_record(9e8, 9e8),
  ]) fails :too_large
}

test "any records are refused or accepted, without a panic" (records: List<FunctionRecord>) {
  profile = Profile.from_records(records) catch _ { return }
  expect profile.functions.size == records.size
}

test "a caller's impossible numbers are refused too" {
  var record = function_record(1.0, 1.0, caller: 0)
  record.callers[0].seconds =
    each(Seconds { own: -1.0, cumulative: 1.0 }, Seconds { own: 1.0, cumulative: -1.0 })
  expect Profile.from_records([record]) fails :bad_time

  record.callers[0] = CallerRecord { caller: 0, calls: -1, seconds: none }
  expect Profile.from_records([record]) fails :bad_count
}

test "an outermost call counts in the total even if its function also recursed" {
  var record = function_record(1.0, 5.0, caller: 0)
  record.calls = 2
  expect Profile.from_records([record]).total == 5000 * ms
}
