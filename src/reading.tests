// Reads parts of a printed report back, for the tests.

pub fn trimmed_lines(text: Str) -> List<Text> { text.lines().map(line => "{line.trim()}") }

pub fn line_after(marker: Str, report: Str) -> Text {
  lines = report.lines()
  at = lines.find_where(line => line.contains(marker)) else panic("it isn't in the report")
  "{lines[at + 1].trim()}"
}

// Reads the figures down the left of a section, in ticks.
pub fn figures(report: Str, title: Str) -> List<Int> {
  var found = List<Int>(), section = ""
  for line in report.lines() {
    if line.trim() is "YOUR CODE" | "SLOWDOWNS" | "SPEEDUPS" | "ACCOUNT" { section = line.trim() }

    // Notes are indented past the whole column, and so past "before" on the first line.
    column = report.find_bytes("before") else panic("it's on the first line")
    if section == title and line.first_bytes(column).words().first() is some(figure) {
      found.push(figure.replace(".", "").replace(",", "").to_int() else panic("not a figure"))
    }
  }

  found
}

// The entries under SLOWDOWNS: each one's figure in milliseconds, and its first line.
pub fn slowdowns_shown(report: Str) -> List<(Int, Text)> {
  report.lines().filter_map(line => {
    [figure, "s", rank, ..] = line.words().list() else return none
    if not figure.starts_with("+") or not rank.ends_with(".") { return none }
    (figure.replace(".", "").to_int() else panic("not a figure"), "{line}")
  })
}

// Returns the lines under NOT RANKED, without their indents.
pub fn not_ranked(report: Str) -> List<Text> {
  (_, some(rest)) = report.cut_text("NOT RANKED\n") else return []
  trimmed_lines(rest.cut_text("\n\n").0)
}
