// An opening's night, with the first letter of each hour's setting.
fn spelled(dampers: Dampers, opening: Opening) -> Text {
  List.filled_by(12, hour => dampers.get(hour, opening).name.first_bytes(1)).join("")
}

test "a setting holds until the opening's next change, or else dawn" {
  var dampers = Dampers {}
  for (hour, gap, night) in [
    (9, Gap.half, "ooooooooohhh"),
    (10, :shut, "ooooooooohss"),
    (2, :shut, "oossssssshss"),
    (6, :half, "oosssshhhhss"),
    (6, :open, "oossssooohss"),
    (3, :shut, "oossssooohss"),
    (0, :shut, "ssssssooohss"),
    (11, :open, "ssssssooohso"),
    (0, :half, "hhssssooohso"),
    (2, :half, "hhhhhhooohso"),
    (0, :shut, "ssssssooohso"),
  ] {
    dampers.set(hour, :firebox_high, gap)
    expect spelled(dampers, :firebox_high) == night
    expect spelled(dampers, :firebox_low) == "oooooooooooo"
  }
}

// With only two openings, settings often meet.
type Flue = Opening where it is :firebox_high | :firebox_low

test "whatever is tried in an hour, setting it back leaves every hour as it was" (
  settings: List<(Hour, Flue, Gap)>,
  tries: List<Gap>,
) {
  var dampers = Dampers {}
  for (hour, flue, gap) in settings { dampers.set(hour, flue, gap) }
  for hour in 0..12 {
    var tried = copy dampers
    for gap in tries + [dampers.get(hour, :firebox_high)] { tried.set(hour, :firebox_high, gap) }
    expect tried.hours == dampers.hours
  }
}

// A plain model, which keeps just one opening's setting at dusk and its changes.
fn setting_at(changes: Map<Int, Gap>, hour: Int) -> Gap {
  changes.get(hour) else setting_at(changes, hour - 1)
}

test "a change stays until its own hour is set to what the hour before has" (
  settings: List<(Hour, Flue, Gap)>,
) {
  var dampers = Dampers {}, changes = Map<Int, Gap>()
  changes[0] = :open
  for (from, flue, gap) in settings {
    dampers.set(from, flue, gap)
    if flue == :firebox_high {
      changes[from] = gap
      if from > 0 and gap == setting_at(changes, from - 1) { _ = changes.swap_remove(from) }
    }

    for hour in 0..12 {
      is_change = hour > 0 and changes.has(hour)
      expect dampers.get(hour, :firebox_high) == setting_at(changes, hour)
      expect dampers.changes_at(hour, :firebox_high) == is_change
      expect dampers.is_matched(hour, :firebox_high)
        == (is_change and setting_at(changes, hour - 1) == setting_at(changes, hour))
    }
  }
}
