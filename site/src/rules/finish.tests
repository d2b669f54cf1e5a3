import ./pots { Shape }

const celadon_cup = Pot { shape: :cup, glaze: :celadon }
const bare_jar = Pot { shape: :jar, glaze: :bare }

// Climbs gently to 1,000 degrees, holds at `top` for some readings, and has cooled by dawn.
fn held(top: Int, readings: Int, ash: Int = 0) -> Exposure {
  climb = List.filled_by(50, at => 20 + 20 * at)
  Exposure { degrees: climb + List.filled(readings, top) + [900, 700], ash }
}

// Jumps by `rise` over half an hour, from `start`.
fn jump(start: Int, rise: Int) -> Exposure {
  Exposure { degrees: List.filled_by(7, at => start + rise * at / 6), ash: 0 }
}

test "a glaze needs 45 minutes at its melting point" {
  expect judge(celadon_cup, held(1200, 9)) == :melted
  expect judge(celadon_cup, held(1200, 8)) == :underfired
  expect judge(celadon_cup, held(1199, 40)) == :underfired
}

test "one reading above its limit cracks a pot, however it ends the night" {
  expect judge(celadon_cup, held(1340, 9)) == :melted
  expect judge(celadon_cup, held(1341, 1)) == :overfired
}

test "bare clay needs ash as well as heat" {
  expect judge(bare_jar, held(1250, 20, ash: 20)) == :melted
  expect judge(bare_jar, held(1250, 20, ash: 19)) == :short_of_ash
  expect judge(bare_jar, held(1100, 20, ash: 90)) == :underfired
}

test "a jar cracks at a pace that a cup can stand" {
  expect judge(bare_jar, jump(100, 170)) == :underfired
  expect judge(bare_jar, jump(100, 171)) == :rushed
  expect judge(celadon_cup, jump(100, 171)) == :underfired
}

test "dry clay can be hurried" {
  expect judge(bare_jar, jump(599, 300)) == :rushed
  expect judge(bare_jar, jump(600, 300)) == :underfired
}

// These are the figures in README.md: each glaze's melting point and its limit.
table promised_range(glaze: Glaze) -> (Int, Int) {
  :amber   => (1020, 1210)
  :oribe   => (1080, 1260)
  :lapis   => (1120, 1290)
  :shino   => (1150, 1320)
  :celadon => (1200, 1340)
  :bare    => (1170, 1400)
}

table promised_rise(shape: Shape) -> Int {
  :cup    => 300
  :bowl   => 260
  :bottle => 220
  :jar    => 170
}

test "every pot melts and cracks at just the degrees that are promised for its glaze" {
  for shape in Shape.all {
    for glaze in Glaze.all {
      pot = Pot { shape, glaze }
      (melting, limit) = promised_range(glaze)
      finishes =
        [melting - 1, melting, limit, limit + 1].map(top => judge(pot, held(top, 9, ash: 20)))
      expect finishes == [:underfired, :melted, :melted, :overfired]
    }
  }
}

test "every pot can be warmed just as fast as is promised for its shape" {
  for shape in Shape.all {
    for glaze in Glaze.all {
      pot = Pot { shape, glaze }
      expect judge(pot, jump(100, promised_rise(shape))) == :underfired
      expect judge(pot, jump(100, promised_rise(shape) + 1)) == :rushed
    }
  }
}

test "only bare clay needs ash" {
  for glaze in Glaze.all {
    finish = judge(Pot { shape: :cup, glaze }, held(1205, 9, ash: 0))
    expect finish == if glaze == :bare { :short_of_ash } else { :melted }
  }
}

test "a pot with two faults is given the one that decided its surface" {
  hurried = Exposure { degrees: List.filled_by(7, at => 20 + 240 * at), ash: 0 }
  expect judge(bare_jar, hurried) == :rushed
  expect judge(bare_jar, held(1401, 1)) == :overfired
  expect judge(bare_jar, held(1401, 20)) == :overfired
  expect judge(bare_jar, held(1250, 8)) == :underfired
}

test "the 45 minutes needn't be all at once" {
  dipping = held(1250, 4).degrees + List.filled(5, 1250)
  expect judge(celadon_cup, Exposure { degrees: dipping, ash: 0 }) == :melted
}

// Gains each of these in turn, over half an hour, with a level half hour after each.
fn spurts(rises: [Int]) -> Exposure {
  var degrees: List<Int> = [15]
  for rise in rises {
    start = degrees[degrees.size - 1]
    degrees += List.filled_by(12, at => start + rise * min(at + 1, 6) / 6)
  }

  Exposure { degrees, ash: 0 }
}

test "a pot was hurried in its fastest damp half hour, and in the earliest if several tie" {
  expect hurried_from(bare_jar, spurts([180, 240, 180])) == 12
  expect hurried_from(bare_jar, spurts([60, 240, 240])) == 12
  expect hurried_from(bare_jar, spurts([300, 300, 480])) == 0
  expect hurried_from(bare_jar, jump(100, 171)) == 0
  expect hurried_from(bare_jar, jump(100, 170)) is none
  expect hurried_from(celadon_cup, spurts([180, 240, 180])) is none
}
