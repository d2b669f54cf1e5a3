// An opening's night, with the first letter of each hour's setting.
fn spelled(dampers: Dampers, opening: Opening) -> Text {
  List.filled_by(12, hour => dampers.get(hour, opening).name.first_bytes(1)).join("")
}

test "a setting holds until the opening's next change, or else dawn" {
  var dampers = Dampers {}
  for (hour, gap, night) in [
    (9, Gap.half, "ooooooooohhh"),
    (10, :shut, "ooooooooohss"),
    (2, :shut, "oossssssshss"),
    (6, :half, "oosssshhhhss"),
    (6, :open, "oossssooooss"),
    (3, :shut, "oossssooooss"),
    (0, :shut, "ssssssooooss"),
    (11, :open, "ssssssooooso"),
  ] {
    dampers.set(hour, :firebox_high, gap)
    expect spelled(dampers, :firebox_high) == night
    expect spelled(dampers, :firebox_low) == "oooooooooooo"
  }
}

// With only two openings, settings often meet.
type Flue = Opening where it is :firebox_high | :firebox_low

test "whatever is tried in an hour, setting it back leaves every hour as it was" (
  settings: List<(Hour, Flue, Gap)>,
  tries: List<Gap>,
) {
  var dampers = Dampers {}
  for (hour, flue, gap) in settings { dampers.set(hour, flue, gap) }
  for hour in 0..12 {
    var tried = copy dampers
    for gap in tries + [dampers.get(hour, :firebox_high)] { tried.set(hour, :firebox_high, gap) }
    expect tried.hours == dampers.hours
  }
}
