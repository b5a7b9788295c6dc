// Lays out YOUR CODE, which ranks the user's functions by the change in their charges.
part of report

// `difference` is in ticks. As in ACCOUNT, the figures add up to it exactly as they're printed.
fn Page.add_bill(edit self, bill: Bill, noise: Int, difference: Int) {
  @add_heading("Your code")
  ranked = @ranked_entries(bill)
  shown = ranked.first_items(@detail.top)
  var printed = 0
  for rank, entry in shown {
    printed += @add_amount(entry.added(), @entry_title(rank, entry))
    @note(reason(entry.member))
    @describe_member(entry.member, "charged", "")
    @describe_parts(entry, bill.members, noise)
    @add("", "")
  }

  rest = ranked[shown.size..]
  if not rest.is_empty() {
    printed += @add_amount(
      rest.sum(entry => entry.added()),
      marked("{rest.size.with_commas()} more (see --top)", rest.any(entry => entry.is_estimated)),
    )
    @add("", "")
  }

  printed += @add_amount(
    bill.nobody.added,
    marked("charged to none of your functions", bill.nobody.is_estimated),
  )
  printed += @add_amount(
    bill.within_noise.added + bill.uncharged,
    marked("unexplained", bill.within_noise.is_estimated),
  )
  @add_total(difference, printed)
}

fn Page.ranked_entries(self, bill: Bill) -> List<Entry> {
  in_order(bill.entries, entry => (entry.added(), labels.of_member(@compared, entry.member)))
}

fn Page.entry_title(self, rank: Size, entry: Entry) -> Text {
  marked("{rank + 1}. {labels.of_member(@compared, entry.member)}", entry.is_estimated)
}

fn Page.describe_parts(edit self, entry: Entry, members: [Member], noise: Int) {
  @note("made up of:")
  large = entry.items.filter(item => item.change.added().abs() > noise)
  ranked = in_order(large, item => (item.change.added(), @part_label(item, members)))
  shown = ranked.first_items(@detail.top)
  for item in shown {
    counts = if item.callee is none { "" } else { ", {calls(item.change)}" }
    @note_part(item.change.added(), @part_label(item, members) + counts, item.is_estimated)
  }

  rest = ranked[shown.size..] + entry.items.filter(item => 0 < item.change.added().abs() <= noise)
  if not rest.is_empty() {
    @note_part(
      rest.sum(item => item.change.added()),
      "{rest.size.with_commas()} more",
      rest.any(item => item.is_estimated),
    )
  }
}

fn Page.part_label(self, item: Item, members: [Member]) -> Text {
  item.callee.map(callee => labels.of_member(@compared, members[callee])) else "its own time"
}

fn Page.note_part(edit self, added: Int, text: Str, is_estimated: Bool) {
  @note("  {@unit.difference(added)}  {marked(text, is_estimated)}")
}

// Puts increases before decreases, each with the largest first, and ties in order of label.
fn in_order<T: Copy>(items: [T], added_and_label: fn(T) -> (Int, Text)) -> List<T> {
  keys = items.map(item => {
    (added, label) = added_and_label(item)
    (added < 0, -added.abs(), label)
  })

  positions: List<Size> = List.filled_by(items.size, at => at)
  positions.sorted_by(at => (keys[at].0, keys[at].1, keys[at].2[..])).map(at => copy items[at])
}
