import ./rules/finish { Exposure, Finish }
import ./rules/loading { Gap }
import ./rules/pots { Glaze, Pot, Shape }

fn said(shape: Shape, glaze: Glaze, finish: Finish, ash: Int = 0) -> Text {
  verdict(Piece {
    place: 0,
    pot: Pot { shape, glaze },
    // It leaps by 400 degrees at 12:15 am.
    exposure: Exposure { degrees: List.filled(75, 15) + [415], ash },
    finish,
  })
}

test "each fault is explained by the pot's own limit, with advice that would mend it" {
  expect said(:bowl, :lapis, :hurried)
    == "It was hurried from 11:45 pm to 12:15 am, while still damp. "
      + "A bowl can gain only 260 °C in half an hour, so build the fire more slowly."
  expect said(:bowl, :lapis, :too_hot)
    == "It passed 1,290 °C, which is more than lapis can stand. Shelter it, or burn less."
  expect said(:bowl, :lapis, :too_cool)
    == "It needed 45 minutes at 1,120 °C or more. "
      + "Give it more wood, a clearer path or a glaze that melts sooner."
  expect said(:bowl, :bare, :short_of_ash)
    == "It was hot enough, but bare clay needs 20 g of ash to shine. "
      + "Stand it in the open, nearer a fire."
}

test "a glossy pot is described by how much ash fell on it" {
  expect [11, 12, 28, 29].map(ash => said(:cup, :shino, :melted, ash: ash)) == [
    "It had the heat to melt, and stayed almost clear of ash.",
    "It had the heat to melt, and ash has freckled the side that met the flame.",
    "It had the heat to melt, and ash has freckled the side that met the flame.",
    "It had the heat to melt, and so much ash fell on it that it ran.",
  ]
}

test "a chilled pot is told when, what it lost and what it can lose, right up to dawn" {
  exposure = Exposure { degrees: List.filled(139, 1100) + [1000, 900, 850, 800, 750, 700], ash: 0 }
  pot = Pot { shape: :bowl, glaze: :lapis }
  expect verdict(Piece { place: 0, pot, exposure, finish: :chilled })
    == "It was chilled from 5:30 am to 6:00 am, when it lost 400 °C. "
      + "A bowl can lose only 350 °C in half an hour, so narrow or shut the flues as the fire dies."
}

test "each matched change is told, even of an opening that stays the same all night" {
  var dampers = Dampers {}
  for (from, gap) in [(2, Gap.half), (6, Gap.shut), (11, Gap.half), (6, Gap.open)] {
    dampers.set(from, :top_vent, gap)
  }

  expect night_of(dampers, :top_vent)
    == "shut until 8 pm, half until midnight, open until 5 am, then half"
  dampers.set(0, :top_vent, :half)
  dampers.set(6, :top_vent, :half)
  expect night_of(dampers, :top_vent)
    == "half all night. The change to half at 8 pm is matched for now. "
      + "The change to half at 5 am is matched for now"
}
