test "sizes come from ranges, lists and both options" {
  expect Drawer.parse(["12-14, 127", "1000"], ["48x2,13", "1-2"]).sizes()
    == [1, 2, 12, 13, 14, 48, 127, 1000]
}

test "an owned wheel can be used as often as it's listed, and no more" {
  drawer = Drawer.parse([], ["48x2,60", "48", "20-21x2"])
  expect drawer.can_supply([48, 60, 48, 48, 20, 20, 21, 21])
  expect not drawer.can_supply([48, 48, 48, 48])
  expect not drawer.can_supply([60, 48, 60])
  expect not drawer.can_supply([61])
}

test "a size that can be cut never runs out, even if one is owned" {
  expect Drawer.parse(["30"], ["30"]).can_supply(List.filled(13, 30))
}

fn problem_with(cut: [Text], own: [Text]) -> Problem? {
  _ = Drawer.parse(cut, own) catch e { return e.problem }
  none
}

test "a bad entry is refused" {
  expect problem_with([each("", "0", "1001", "12,", "-5", "5-", "1-2-3", "+4", "ten")], [])
    == :bad_teeth
  expect problem_with(["60-12"], []) == :backward_range
  expect problem_with(["60x2"], []) == :counted_cut
  expect problem_with([], [each("60x", "60x0", "60x-1", "60x2x2")]) == :bad_count
  expect problem_with([], ["60x{1 << 56},60"]) == :too_many
}

test "only a single size under 6 with a count of 6 or more is taken to be back to front" {
  expect problem_with([], [each("2x48", "5x6", "1x1001", "60, 03x20")]) == :count_first
  expect problem_with([], [each("1x5", "5x5", "6x6", "6x48", "1-20x6", "2-2x48")]) is none
  expect Drawer.parse([], ["5x3,5x3"]).owned[5] == 6
}

test "any text is either read or refused" (cut: List<Text>, own: List<Text>) {
  _ = problem_with(cut, own)
}

type Few = Int where 1 <= it <= 5
type Ordinary = Int where 6 <= it <= max_teeth

test "whichever way round a few ordinary wheels are written, no others are supplied" (
  wheels: List<(Ordinary, Few, Bool)>,
) {
  own = wheels.map(((teeth, count, is_count_first)) => {
    if is_count_first { "{count}x{teeth}" } else { "{teeth}x{count}" }
  })

  drawer = Drawer.parse([], own) catch e {
    expect wheels.any(((teeth, count, _)) => e.entry == "{count}x{teeth}")
    return
  }

  for size in drawer.sizes() {
    held = wheels.sum(((teeth, count, _)) => if teeth == size { Int(count) } else { 0 })
    expect drawer.owned[size] == held
  }
}

// With so few sizes, entries often overlap.
type Small = Int where 1 <= it <= 6
type Entry { is_cut: Bool, low: Small, extra: Small?, count: Small?, starts_a_list: Bool }

fn Entry.high(self) -> Int { @low + (@extra else 0) }

fn Entry.text(self) -> Text {
  range = if @extra is none { "{@low}" } else { "{@low}-{@high()}" }
  if not @is_cut and @count is some(count) { "{range}x{count}" } else { range }
}

fn Entry.is_back_to_front(self) -> Bool {
  not @is_cut and @extra is none and @low < 6 and @count == 6
}

fn lists_of(written: [Entry]) -> List<Text> {
  var lists = List<Text>()
  for entry in written {
    if entry.starts_a_list or lists.is_empty() {
      lists.push(entry.text())
    } else {
      lists[lists.size - 1].add(",{entry.text()}")
    }
  }

  lists
}

test "the drawer has just the wheels that were written" (drawn: List<Entry>) {
  for entry in drawn.filter(entry => entry.is_back_to_front()) {
    expect problem_with([], [entry.text()]) == :count_first
  }

  written = drawn.filter(entry => not entry.is_back_to_front())
  drawer = Drawer.parse(
    lists_of(written.filter(entry => entry.is_cut)),
    lists_of(written.filter(entry => not entry.is_cut)),
  )

  for teeth in 1..=13 {
    mentions = written.filter(entry => entry.low <= teeth <= entry.high())
    held = mentions.sum(entry => Int(entry.count else 1))
    expect drawer.can_supply_count(teeth, held)
    expect drawer.can_supply_count(teeth, held + 1) == mentions.any(entry => entry.is_cut)
  }
}
