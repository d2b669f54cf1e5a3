// How each opening is set in each hour of the night.
import json { Json }
import ./kiln { Opening }
import ./loading { Gap, Loading }
import ./wood { Hour, night_hours }

pub type Gaps = List<Gap> where it.size == Opening.all.size
pub type Flags = List<Bool> where it.size == Opening.all.size

pub data Dampers {
  hours: List<Gaps> = List.filled(night_hours, Loading {}.gaps),
  // The changes that `hours` can't show, since the hour before has the same setting for now.
  matched: List<Flags> = List.filled(night_hours, List.filled(Opening.all.size, false)),
} where hours.size == night_hours and matched.size == night_hours

pub Dampers is Json

pub fn Dampers.get(self, hour: Hour, opening: Opening) -> Gap { @hours[hour][Int(opening)] }

pub fn Dampers.widest(self, opening: Opening) -> Gap {
  gaps = @hours.map(settings => settings[Int(opening)])
  if gaps.has(:open) { :open } else if gaps.has(:half) { :half } else { :shut }
}

// Whether an opening is set afresh as this hour begins, even if that's to what it already has.
pub fn Dampers.changes_at(self, hour: Hour, opening: Opening) -> Bool {
  hour > 0 and (@get(hour, opening) != @get(hour - 1, opening) or @matched[hour][Int(opening)])
}

// Whether there's a change in this hour that the hour before matches for now.
pub fn Dampers.is_matched(self, hour: Hour, opening: Opening) -> Bool {
  @changes_at(hour, opening) and @get(hour, opening) == @get(hour - 1, opening)
}

// Whether an opening reaches this hour from an earlier one, or the same one, without a change.
pub spec fn Dampers.is_held(self, opening: Opening, from: Hour, to: Hour) -> Bool {
  from <= to and every hour: Hour {
    if from < hour <= to { not @changes_at(hour, opening) }
  }
}

// A setting holds until the opening's next change, or else dawn.
pub fn Dampers.set(edit self, from: Hour, opening: Opening, gap: Gap) {
  claim every hour: Hour, other: Opening {
    @get(hour, other)
      == if other == opening and (old self).is_held(opening, from, hour) {
        gap
      } else {
        old @get(hour, other)
      }
  }

  // Its own hour is a change just if it differs from the one before. No other comes or goes.
  claim every hour: Hour, other: Opening {
    @changes_at(hour, other)
      == if other == opening and hour == from {
        from > 0 and gap != old @get(from - 1, opening)
      } else {
        old @changes_at(hour, other)
      }
  }

  until = @next_change(from, opening)
  for hour in from..until { @hours[hour][Int(opening)] = gap }
  @matched[from][Int(opening)] = false

  // The next change has to outlast this setting, or else trying one and setting it back would lose
  // that change. If the two are now alike, only its flag can show that it's there.
  if until < night_hours { @matched[until][Int(opening)] = @get(until, opening) == gap }
}

// The hour of an opening's first change after this one, or else dawn.
fn Dampers.next_change(self, after: Hour, opening: Opening) -> Int {
  for hour in after + 1..night_hours {
    if @changes_at(hour, opening) { return hour }
  }

  night_hours
}
