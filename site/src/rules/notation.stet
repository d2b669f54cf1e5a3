// A short way to write a kiln down, for the first load and for tests.
import ./kiln { place_count, shelf_count, shelf_length }
import ./loading { Item }
import ./pots { Glaze, Pot, Shape }
import ./wood { Logs, Schedule, Stoker }

// Each line is a shelf across all three chambers, with the highest shelf first. A word is ".." for
// nothing, "##" for a brick, or a shape's letter and then a glaze's.
pub fn stacked(shelves: Str) -> List<Item> {
  var items = List.filled(place_count, Item.nothing)
  for line_number, line in shelves.lines() {
    row = shelf_count - 1 - line_number
    for at, word in line.words().list() {
      chamber = at / shelf_length
      items[(chamber * shelf_count + row) * shelf_length + at % shelf_length] = item(word)
    }
  }

  items
}

fn item(word: Str) -> Item {
  match word {
    ".." => :nothing
    "##" => :brick
    else => :pot(Pot { shape: shape(word[0]), glaze: glaze(word[1]) })
  }
}

fn shape(letter: u8) -> Shape {
  match letter {
    'C' => :cup
    'B' => :bowl
    'T' => :bottle
    'J' => :jar
    else => panic("no shape has this letter")
  }
}

fn glaze(letter: u8) -> Glaze {
  match letter {
    'a' => :amber
    'o' => :oribe
    'l' => :lapis
    's' => :shino
    'c' => :celadon
    'x' => :bare
    else => panic("no glaze has this letter")
  }
}

// Each line is a stoker's logs for each hour, with the firebox first.
pub fn scheduled(orders: Str) -> Schedule {
  var schedule = Schedule {}
  for stoker, line in orders.lines() {
    for hour, word in line.words().list() {
      schedule.set(hour, Stoker.all[stoker], word.to_int() else panic("an order is a number"))
    }
  }

  schedule
}
