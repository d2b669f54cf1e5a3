const celadon_cup = Pot { shape: :cup, glaze: :celadon }
const bare_jar = Pot { shape: :jar, glaze: :bare }

// Climbs gently to 1,000 degrees, holds at `top` for some readings, and has cooled by dawn.
fn held(top: Int, readings: Int, ash: Int = 0) -> Exposure {
  climb = List.filled_by(50, at => 20 + 20 * at)
  Exposure { degrees: climb + List.filled(readings, top) + [900, 700], ash }
}

// Jumps by `rise` over half an hour, from `start`.
fn jump(start: Int, rise: Int) -> Exposure {
  Exposure { degrees: List.filled_by(7, at => start + rise * at / 6), ash: 0 }
}

test "a glaze needs 45 minutes at its melting point" {
  expect judge(celadon_cup, held(1200, 9)) == :melted
  expect judge(celadon_cup, held(1200, 8)) == :underfired
  expect judge(celadon_cup, held(1199, 40)) == :underfired
}

test "one reading above its limit cracks a pot, however it ends the night" {
  expect judge(celadon_cup, held(1340, 9)) == :melted
  expect judge(celadon_cup, held(1341, 1)) == :overfired
}

test "bare clay needs ash as well as heat" {
  expect judge(bare_jar, held(1250, 20, ash: 20)) == :melted
  expect judge(bare_jar, held(1250, 20, ash: 19)) == :short_of_ash
  expect judge(bare_jar, held(1100, 20, ash: 90)) == :underfired
}

test "a jar cracks at a pace that a cup can stand" {
  expect judge(bare_jar, jump(100, 170)) == :underfired
  expect judge(bare_jar, jump(100, 171)) == :rushed
  expect judge(celadon_cup, jump(100, 171)) == :underfired
}

test "dry clay can be hurried" {
  expect judge(bare_jar, jump(599, 300)) == :rushed
  expect judge(bare_jar, jump(600, 300)) == :underfired
}
