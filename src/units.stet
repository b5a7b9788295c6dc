// Prints times. All the figures that are meant to be added up share one unit.

// A tick is the last printed digit: a thousandth of the unit.
pub table Unit | symbol: Str | tick: Int {
  seconds      | "s"         | 1_000_000
  milliseconds | "ms"        | 1000
  microseconds | "us"        | 1
}

pub fn Unit.suiting(nanoseconds: Int) -> Unit {
  Unit.all.first_where(unit => nanoseconds >= 1000 * unit.tick) else :microseconds
}

pub fn Unit.ticks(self, nanoseconds: Int) -> Int {
  nanoseconds.mul_div(1, @tick, :half_up) else panic("dividing can't overflow")
}

pub fn Unit.time(self, nanoseconds: Int) -> Text { @magnitude(@ticks(nanoseconds)) }

pub fn Unit.difference(self, nanoseconds: Int) -> Text { @signed(@ticks(nanoseconds)) }

pub fn Unit.signed(self, ticks: Int) -> Text {
  "{if ticks < 0 { "-" } else { "+" }}{@magnitude(ticks.abs())}"
}

fn Unit.magnitude(self, ticks: Int) -> Text {
  "{(ticks / 1000).with_commas()}.{(ticks % 1000).zero_pad(3)} {@symbol}"
}

// For a time that stands alone.
pub fn time(nanoseconds: Int) -> Text { Unit.suiting(nanoseconds).time(nanoseconds) }

expect time(1_234_567_500_000) == "1,234.568 s"
expect time(999_999_000) == "999.999 ms"
expect time(42) == "0.042 us"
expect Unit.seconds.difference(-1_500_000) == "-0.002 s"
expect Unit.seconds.difference(-400_000) == "+0.000 s"
