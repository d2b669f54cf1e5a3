import ./pots { Shape }

const celadon_cup = Pot { shape: :cup, glaze: :celadon }
const bare_jar = Pot { shape: :jar, glaze: :bare }

// Climbs gently to 1,000 degrees, holds at `top` for some readings, and then cools by 200 degrees
// each half hour.
fn held(top: Int, readings: Int, ash: Int = 0) -> Exposure {
  climb = List.filled_by(50, at => 20 + 20 * at)
  cooling = List.filled_by(18, at => top - 200 * (at / 6 + 1))
  Exposure { degrees: climb + List.filled(readings, top) + cooling, ash }
}

// Jumps by `rise` over half an hour, from `start`.
fn jump(start: Int, rise: Int) -> Exposure {
  Exposure { degrees: List.filled_by(7, at => start + rise * at / 6), ash: 0 }
}

test "a glaze needs 45 minutes at its melting point" {
  expect judge(celadon_cup, held(1200, 9)) == :melted
  expect judge(celadon_cup, held(1200, 8)) == :too_cool
  expect judge(celadon_cup, held(1199, 40)) == :too_cool
}

test "one reading above its limit cracks a pot, however it ends the night" {
  expect judge(celadon_cup, held(1340, 9)) == :melted
  expect judge(celadon_cup, held(1341, 1)) == :too_hot
}

test "bare clay needs ash as well as heat" {
  expect judge(bare_jar, held(1250, 20, ash: 20)) == :melted
  expect judge(bare_jar, held(1250, 20, ash: 19)) == :short_of_ash
  expect judge(bare_jar, held(1100, 20, ash: 90)) == :too_cool
}

test "a jar cracks at a pace that a cup can stand" {
  expect judge(bare_jar, jump(100, 170)) == :too_cool
  expect judge(bare_jar, jump(100, 171)) == :hurried
  expect judge(celadon_cup, jump(100, 171)) == :too_cool
}

test "dry clay can be hurried" {
  expect judge(bare_jar, jump(599, 300)) == :hurried
  expect judge(bare_jar, jump(600, 300)) == :too_cool
}

// These are the figures in README.md: each glaze's melting point and its limit.
table promised_range(glaze: Glaze) -> (Int, Int) {
  :amber   => (1020, 1210)
  :oribe   => (1080, 1260)
  :lapis   => (1120, 1290)
  :shino   => (1150, 1320)
  :celadon => (1200, 1340)
  :bare    => (1170, 1400)
}

table promised_warming(shape: Shape) -> Int {
  :cup    => 300
  :bowl   => 260
  :bottle => 220
  :jar    => 170
}

test "every pot melts and cracks at just the degrees that are promised for its glaze" {
  for shape in Shape.all {
    for glaze in Glaze.all {
      pot = Pot { shape, glaze }
      (melting, limit) = promised_range(glaze)
      finishes =
        [melting - 1, melting, limit, limit + 1].map(top => judge(pot, held(top, 9, ash: 20)))
      expect finishes == [:too_cool, :melted, :melted, :too_hot]
    }
  }
}

test "every pot can be warmed just as fast as is promised for its shape" {
  for shape in Shape.all {
    for glaze in Glaze.all {
      pot = Pot { shape, glaze }
      expect judge(pot, jump(100, promised_warming(shape))) == :too_cool
      expect judge(pot, jump(100, promised_warming(shape) + 1)) == :hurried
    }
  }
}

test "only bare clay needs ash" {
  for glaze in Glaze.all {
    finish = judge(Pot { shape: :cup, glaze }, held(1205, 9, ash: 0))
    expect finish == if glaze == :bare { :short_of_ash } else { :melted }
  }
}

test "a pot with two faults is given the one that decided its surface" {
  hurried = Exposure { degrees: List.filled_by(7, at => 20 + 240 * at), ash: 0 }
  expect judge(bare_jar, hurried) == :hurried
  expect judge(bare_jar, held(1401, 1)) == :too_hot
  expect judge(bare_jar, held(1401, 20)) == :too_hot
  expect judge(bare_jar, held(1250, 8)) == :too_cool
}

test "the 45 minutes needn't be all at once" {
  dipping = held(1250, 4).degrees + List.filled(5, 1250)
  expect judge(celadon_cup, Exposure { degrees: dipping, ash: 0 }) == :melted
}

// Gains each of these in turn, over half an hour, with a level half hour after each.
fn spurts(rises: [Int]) -> Exposure {
  var degrees: List<Int> = [15]
  for rise in rises {
    start = degrees[degrees.size - 1]
    degrees += List.filled_by(12, at => start + rise * min(at + 1, 6) / 6)
  }

  Exposure { degrees, ash: 0 }
}

test "a pot was hurried in its fastest damp half hour, and in the earliest if several tie" {
  expect hurried_from(bare_jar, spurts([180, 240, 180])) == 12
  expect hurried_from(bare_jar, spurts([60, 240, 240])) == 12
  expect hurried_from(bare_jar, spurts([300, 300, 480])) == 0
  expect hurried_from(bare_jar, jump(100, 171)) == 0
  expect hurried_from(bare_jar, jump(100, 170)) is none
  expect hurried_from(celadon_cup, spurts([180, 240, 180])) is none
}

// Climbs gently to the first of these, and moves on to each of the others over half an hour.
fn passing(stops: [Int]) -> Exposure {
  var degrees = List.filled_by(60, at => 15 + (stops[0] - 15) * (at + 1) / 60)
  for at in 1..stops.size {
    degrees += List.filled_by(
      6,
      step => stops[at - 1] + (stops[at] - stops[at - 1]) * (step + 1) / 6,
    )
  }

  Exposure { degrees, ash: 0 }
}

test "a jar is chilled by losing over 250 °C in a half hour that begins at 600 °C or more" {
  expect judge(bare_jar, passing([900, 650, 600])) == :too_cool
  expect judge(bare_jar, passing([900, 649, 600])) == :chilled
  expect judge(bare_jar, passing([600, 349, 300])) == :chilled
  expect judge(bare_jar, passing([599, 599, 100])) == :too_cool
  expect judge(bare_jar, passing([800, 599, 599, 100])) == :too_cool
}

table promised_cooling(shape: Shape) -> Int {
  :cup    => 400
  :bowl   => 350
  :bottle => 300
  :jar    => 250
}

test "every pot can be cooled just as fast as is promised for its shape" {
  for shape in Shape.all {
    for glaze in Glaze.all {
      pot = Pot { shape, glaze }
      expect judge(pot, passing([1000, 1000 - promised_cooling(shape)])) == :too_cool
      expect judge(pot, passing([1000, 999 - promised_cooling(shape)])) == :chilled
    }
  }
}

test "chilling comes after being hurried or too hot, and before being too cool or short of ash" {
  expect judge(bare_jar, passing([300, 900, 400])) == :hurried
  expect judge(bare_jar, passing([1401, 900])) == :too_hot
  expect judge(bare_jar, passing([1250, 1250, 1250, 1100])) == :short_of_ash
  expect judge(bare_jar, passing([1250, 1250, 1250, 900])) == :chilled
  expect chilled_from(bare_jar, passing([1401, 900])) is none
}

test "a pot was chilled in its fastest hot half hour, and in the earliest if several tie" {
  expect chilled_from(bare_jar, passing([1300, 1000, 1000, 640])) == 71
  expect chilled_from(bare_jar, passing([1300, 1000, 1000, 700])) == 59
  expect chilled_from(bare_jar, passing([890, 590, 590, 20])) == 59
  expect [[890, 590, 590, 20], [590, 590, 590, 20], [900, 950, 1000, 1050]].map(
    stops => passing(stops).fastest_cooling()
  ) == [300, 0, 0]
}
