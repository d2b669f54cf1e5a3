// How each opening is set in each hour of the night.
import json { Json }
import ./kiln { Opening }
import ./loading { Gap, Loading }
import ./wood { Hour, night_hours }

pub type Gaps = List<Gap> where it.size == Opening.all.size

pub data Dampers { hours: List<Gaps> = List.filled(night_hours, Loading {}.gaps) }
  where hours.size == night_hours

pub Dampers is Json

pub fn Dampers.get(self, hour: Hour, opening: Opening) -> Gap { @hours[hour][Int(opening)] }

pub fn Dampers.widest(self, opening: Opening) -> Gap {
  gaps = @hours.map(settings => settings[Int(opening)])
  if gaps.has(:open) { :open } else if gaps.has(:half) { :half } else { :shut }
}

// Whether an opening reaches this hour from an earlier one, or the same one, without a change.
pub spec fn Dampers.is_held(self, opening: Opening, from: Hour, to: Hour) -> Bool {
  from <= to and every hour: Hour {
    if from < hour <= to { @get(hour, opening) == @get(hour - 1, opening) }
  }
}

// A setting holds until the opening's next change, or else dawn.
pub fn Dampers.set(edit self, from: Hour, opening: Opening, gap: Gap) {
  claim every hour: Hour, other: Opening {
    @get(hour, other)
      == if other == opening and (old self).is_held(opening, from, hour) {
        gap
      } else {
        old @get(hour, other)
      }
  }

  replaced = @get(from, opening)
  for hour in from..night_hours {
    if @get(hour, opening) != replaced { break }
    @hours[hour][Int(opening)] = gap
  }
}
