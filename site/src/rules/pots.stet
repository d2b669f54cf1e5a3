// The pots that can be stacked, and what each can stand.
import json { Json }

// `bulk` is how much of the way a pot blocks. `warming_limit` is the most degrees that it can gain
// in half an hour while its clay is still drying, and `cooling_limit` the most that it can lose
// while it's hot. Thick walls can stand the least of either.
pub table Shape | label: Str | bulk: Int | warming_limit: Int | cooling_limit: Int {
  cup           | "Cup"      | 1         | 300                | 400
  bowl          | "Bowl"     | 2         | 260                | 350
  bottle        | "Bottle"   | 3         | 220                | 300
  jar           | "Jar"      | 5         | 170                | 250
}

pub Shape is Json

// A glaze has to be held at `melts_at` or above, and its pot cracks above `cracks_above`. Bare clay
// has no glaze but the ash that lands on it, so it needs some grams of that too.
pub table Glaze | label: Str  | melts_at: Int | cracks_above: Int | ash_needed: Int {
  amber         | "Amber"     | 1020          | 1210              | 0
  oribe         | "Oribe"     | 1080          | 1260              | 0
  lapis         | "Lapis"     | 1120          | 1290              | 0
  shino         | "Shino"     | 1150          | 1320              | 0
  celadon       | "Celadon"   | 1200          | 1340              | 0
  bare          | "Bare clay" | 1170          | 1400              | 20
}

pub Glaze is Json

pub data Pot { shape: Shape, glaze: Glaze }
pub Pot is Json

pub fn Pot.title(self) -> Text { "{@glaze.label} {@shape.name}" }
