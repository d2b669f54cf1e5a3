import test_tabs { BrowserTab, TestColor, css, in_row }
import ../art/layout
import ../art/trails { trails_of }
import ../helpers { fire, harvest, open_at_dawn, open_kiln, place, standing, tally }
import ../rules/helpers as kilns {
  all_shut, clammed_up, loaded, low_chamber_alone, shelved, with_openings,
}
import ../rules/kiln { Opening }
import ../rules/notation { scheduled, stacked }
import ../rules/plan { Plan, first_plan }
import ../rules/pots

with test_tabs

// On its third shelf, the low chamber has a pot for each way of coming out. A jar is hurried, an
// amber cup is overheated, a shino cup is just right, and a bare one is sheltered from the ash. The
// top chamber is too cool for celadon, and the last cup is bricked in.
const trial = clammed_up(
  Plan {
    items: stacked("""
      .. .. .. .. ..   .. .. .. .. ..   .. .. .. .. ..
      Jx Ca Cs Cx ..   .. .. .. .. ..   Bc .. .. .. ..
      .. .. .. .. ..   .. .. .. .. ..   .. ## .. .. ..
      .. .. .. .. ..   .. .. .. .. ..   ## Cl ## .. ..
      """),
    orders: scheduled("4 6 8 12 12 12 12 12 12\n0 0 0 1 1 1 1"),
  },
  9,
)

fn story(tab: BrowserTab) -> List<Text> {
  tab.texts(css("#piece-title, .story .badge, #piece-address"))
}

fn verdict(tab: BrowserTab) -> Text { tab.texts(css("#verdict")).join("") }

test "each piece is named for how it came out, and the count agrees" {
  tab = open_at_dawn(trial)
  expect [10, 11, 12, 50, 41, 40, 0].map(at => standing(tab, at)) == [
    "Bare clay jar, cracked",
    "Amber cup, cracked",
    "Shino cup, glossy",
    "Celadon bowl, raw",
    "Lapis cup, raw",
    "Firebrick",
    "empty",
  ]
  expect harvest(tab) == "1 glossy · 3 raw · 2 cracked"
}

test "the best piece is shown first, and each of the others says what went wrong" {
  tab = open_at_dawn(trial)
  expect story(tab) == ["Shino cup", "Glossy", "Low chamber, shelf 3, place 3"]
  tab.click(place(10))
  expect verdict(tab).starts_with(
    "It was hurried from 6:00 pm to 6:30 pm, while still damp. A jar can gain only 170 °C"
  )
  tab.press("right")
  expect verdict(tab).starts_with("It passed 1,210 °C, which is more than amber can stand.")
  tab.click(place(13))
  expect verdict(tab).starts_with("It was hot enough, but bare clay needs 20 g of ash")
  tab.click(place(50))
  expect story(tab) == ["Celadon bowl", "Raw", "Top chamber, shelf 3, place 1"]
  expect verdict(tab).starts_with("It needed 45 minutes at 1,200 °C or more.")
  tab.click(place(0))
  expect tab.is_visible("No pot stood there. Pick one from the shelves.")
}

test "a piece's figures and chart are those of its own place" {
  night = Night.fire(trial)
  space = kiln.space_at(:low, 2, 3)
  heat = night.history.map(spots => 15 + spots[space].warmth / 100)
  peak = heat.max() else 0
  rise = List.filled_by(139, at => if heat[at] < 600 { heat[at + 6] - heat[at] } else { 0 }).max()
  fall = List.filled_by(139, at => if heat[at] >= 600 { heat[at] - heat[at + 6] } else { 0 }).max()
  tab = open_at_dawn(trial)
  expect tab.texts(css(".figures dd")) == [
    "{peak.with_commas()} °C",
    "{5 * heat.count(degrees => degrees >= 1150)} min",
    "{rise else 0} °C / 30 min",
    "{fall else 0} °C / 30 min",
    "{night.history[144][space].ash / 1000} g",
  ]

  for reading in [18, 70, 120] { expect is_plotted(tab, reading, heat[reading]) }
  expect not is_plotted(tab, 70, 15)
  tab.click(place(41))
  expect tab.texts(css(".figures dd"))
    == ["15 °C", "0 min", "0 °C / 30 min", "0 °C / 30 min", "0 g"]
  expect is_plotted(tab, 70, 15) and not is_plotted(tab, 70, heat[70])
}

test "each piece's time at melting heat is counted for its own glaze, in the close-up and the table" {
  night = Night.fire(trial)
  tab = open_at_dawn(trial)
  for (at, title, melting) in [(11, "Amber cup", 1020), (13, "Bare clay cup", 1170)] {
    minutes = 5 * night.history.count(spots => spots[kiln.place_space(at)].degrees() >= melting)
    tab.click(place(at))
    expect minutes > 0 and tab.texts(css(".figures dd"))[1] == "{minutes} min"
    tab.click("All pieces")
    expect tab.texts(in_row(title, css("td")))[3] == "{minutes}"
  }
}

// Whether the chart's line goes through this point. Its plot is 422 by 160 pixels, up to 1,600 °C.
fn is_plotted(tab: BrowserTab, reading: Int, degrees: Int) -> Bool {
  color =
    tab.color_at(css("#history"), 54.0 + 422.0 * F64(reading) / 144.0, 168.0 - F64(degrees) / 10.0)
  color.a > 200 and color.r > 240 and color.b < 120
}

test "the same glaze comes out deep where it was hot, and chalky where it was cold" {
  loading = shelved("..\n.. .. Cl .. ..  .. .. .. .. ..  .. .. .. .. Cl")
  tab = open_at_dawn(clammed_up(Plan.steady(loading, scheduled("3 5 7 10 12 12 12 12 12")), 9))
  expect [12, 54].map(at => standing(tab, at)) == ["Lapis cup, glossy", "Lapis cup, raw"]
  hot = tab.color_at(css("#scene"), 397.0, 360.0)
  cold = tab.color_at(css("#scene"), 1097.0, 252.0)
  expect hot.b > hot.r + 40 and hot.r < 80
  expect cold.r > 100 and cold.b < cold.r + 40
}

test "an empty kiln can be fired" {
  tab = open_at_dawn(Plan {})
  expect harvest(tab) == "0 glossy · 0 raw · 0 cracked"
  expect tab.is_visible("The kiln was fired with no pots in it.")
}

test "a double click doesn't rush past the night or the dawn, or throw the plan away" {
  tab = open_kiln()
  tab.double_click("Light the kiln")
  tab.double_click("Skip to dawn")
  tab.double_click("Plan the next firing")
  tab.click(place(0))
  tab.click("Light the kiln")
  tab.double_click("Back to the plan")
  expect standing(tab, 0) == "Celadon bottle"
}

test "the heat and ash lenses label each pot, and color the wall behind it" {
  night = Night.fire(trial)
  exposures = [10, 11, 12, 13, 41, 50].map(at => night.exposure_in(kiln.place_space(at)))
  tab = open_at_dawn(trial)
  expect tab.count(css(".figure")) == 0
  tab.click("Peak heat")
  expect tab.texts(css(".figure")) == exposures.map(exposure => "{exposure.peak()}°")
  expect tab.color_at(css("#scene"), 344.0, 335.0).r > 170
  expect tab.color_at(css("#scene"), 948.0, 340.0).r < 40
  tab.click("Ash")
  expect tab.texts(css(".figure")) == exposures.map(exposure => "{exposure.ash} g")
  behind_jar = tab.color_at(css("#scene"), 276.0, 332.0)
  expect behind_jar.g > tab.color_at(css("#scene"), 440.0, 335.0).g + 40
}

test "the flame's path is drawn only where there was flame" {
  tab = open_at_dawn(Plan { orders: scheduled("0\n0\n0\n9 9 9 9") })
  tab.click("Flame's path")
  heights = List.filled_by(14, at => 276.0 + 3.0 * F64(at))
  expect heights.any(y => tab.color_at(css("#scene"), 950.0, y).r > 100)
  expect heights.all(y => tab.color_at(css("#scene"), 350.0, y).r < 40)
}

test "the flame's path ends where a small fire's flame died out" {
  // The air is at about 350 °C in the firebox, and never reaches 250 in the top chamber.
  tab = open_at_dawn(Plan { orders: scheduled("3") })
  tab.click("Flame's path")
  heights = List.filled_by(14, at => 276.0 + 3.0 * F64(at))
  expect heights.any(y => tab.color_at(css("#scene"), 350.0, y).r > 100)
  expect heights.all(y => tab.color_at(css("#scene"), 950.0, y).r < 40)
}

// These fires die out on the way, pass too briefly to heat the walls, and start again further up.
test "the flame's path shows in just those cells where the night had flame" {
  set_time_limit(120s)
  plan = Plan { orders: scheduled(each("3", "0\n3", "4 4\n0\n0\n0 0 0 5", "12 12")) }
  night = Night.fire(plan)
  tab = open_at_dawn(plan)
  tab.click("Flame's path")
  var seen = Set<kiln.Space>()
  for trail in trails_of(night.draughts[0]) {
    for at, leg in trail.legs {
      if leg.space >= kiln.cell_count or seen.has(leg.space) { continue }
      seen.add(leg.space)
      point = trail.point_at(F64(at) + 0.5)
      is_drawn = tab.color_at(css("#scene"), point.x, point.y).r > 50
      had_flame = night.history.any(spots => spots[leg.space].flame.degrees() >= 250)
      expect (leg.space, is_drawn) == (leg.space, had_flame)
    }
  }

  expect seen.size > 80
}

// Whether the path crosses an opening. Its walls are dark, and a plug's firebrick has far more
// blue.
fn path_crosses(tab: BrowserTab, opening: Opening) -> Bool {
  middle = layout.hole(opening).center()
  List.filled_by(11, at => 2.0 * F64(at) - 10.0).any(along => {
    (x, y) = if opening.is_vent() { (along, 0.0) } else { (0.0, along) }
    color = tab.color_at(css("#scene"), middle.x + x, middle.y + y)
    color.r > 45 and color.b < 70
  })
}

test "the flame's path shows each hour's route, but not one that only cold air took" {
  set_time_limit(120s)

  // The middle vent is open only before the fire is lit. Then the flame takes the low vent for an
  // hour, and the chimney for three, and the kiln is shut.
  var plan = Plan { orders: scheduled("0 12 12 12 12") }
  plan = with_openings(plan, loaded([:set(:middle_vent, :open)]), [0])
  plan = with_openings(plan, low_chamber_alone, [1])
  for opening in Opening.all { plan.apply(:set_gap(5, opening, :shut)) }
  tab = open_at_dawn(plan)
  flue = layout.hole(:firebox_low).center()
  expect tab.color_at(css("#scene"), flue.x, flue.y + 12.0).b > 140
  tab.click("Flame's path")
  expect Opening.all.filter(opening => not path_crosses(tab, opening)) == [:middle_vent, :top_vent]
}

test "the first plan ends shut, and its flame's path still runs from the firebox to the chimney" {
  tab = open_at_dawn(first_plan)
  tab.click("Flame's path")
  expect Opening.all.all(opening => path_crosses(tab, opening) != opening.is_vent())
}

test "the table lists every piece, sorts them, and opens the one that's picked" {
  tab = open_at_dawn(trial)
  figures = tab.texts(css(".figures dd"))
  tab.click("All pieces")
  expect tab.texts(css("tbody .badge")) == ["Cracked", "Cracked", "Glossy", "Raw", "Raw", "Raw"]
  [_, _, peak, minutes, ash, address] =
    tab.texts(in_row("Shino cup", css("td"))) else panic("a row has six cells")
  expect ["{peak} °C", "{minutes} min", "{ash} g"] == [figures[0], figures[1], figures[4]]
  expect address == "Low chamber, shelf 3, place 3"
  tab.click("Peak (°C)")
  expect tab.texts(css("tbody .link"))[..2] == ["Lapis cup", "Celadon bowl"]
  tab.click("Celadon bowl")
  expect story(tab) == ["Celadon bowl", "Raw", "Top chamber, shelf 3, place 1"]
}

fn shows_shine(tab: BrowserTab) -> Bool { tab.color_at(css("#portrait"), 74.0, 94.0).b > 235 }

fn shows_crack(tab: BrowserTab) -> Bool {
  List
    .filled_by(25, at => tab.color_at(css("#portrait"), 74.0 + 2.0 * F64(at), 70.0))
    .any(color => color.r + color.g + color.b < 45)
}

test "only a glossy cup is drawn with a shine, and only a cracked one with a crack" {
  tab = open_at_dawn(trial)
  expect shows_shine(tab) and not shows_crack(tab)
  tab.click(place(11))
  expect shows_crack(tab) and not shows_shine(tab)
  tab.click(place(41))
  expect not shows_shine(tab) and not shows_crack(tab)
}

test "the chart's band runs from the glaze's melting point to its limit" {
  tab = open_at_dawn(trial)

  // The piece is shino, and these are 1,130, 1,170, 1,300 and 1,340 °C.
  in_band = [55.0, 51.0, 38.0, 34.0].map(y => tab.color_at(css("#history"), 470.0, y).a > 0)
  expect in_band == [false, true, true, false]
}

// The bricks make the flame run along the highest shelf, and climb straight up past place 9.
const ducted = shelved("Cl Cl Cl Cl Cl\n## ## ## ## ..\n.. ## ## ## Cl")

// The average color of a patch of the close-up, which evens out the specks of ash.
fn patch(tab: BrowserTab, x: F64, y: F64) -> TestColor {
  colors = List.filled_by(
    16,
    at => tab.color_at(css("#portrait"), x + 3.0 * F64(at % 4), y + 3.0 * F64(at / 4)),
  )
  TestColor {
    r: colors.sum(color => color.r) / 16,
    g: colors.sum(color => color.g) / 16,
    b: colors.sum(color => color.b) / 16,
  }
}

const short_firing = clammed_up(Plan.steady(ducted, scheduled("3 5 7 9 12")), 5)

test "ash shows on the side that met the flame, and more of it shows more" {
  // Lapis has little red in it, and melted ash has a lot. This cup gets 14 g, and then 40 g.
  brief = open_at_dawn(short_firing)
  brief.click(place(18))
  thin = patch(brief, 50.0, 115.0)
  brief.close()

  tab = open_at_dawn(clammed_up(Plan.steady(ducted, scheduled("3 5 7 10 12 12 12 12 12 12")), 10))
  tab.click(place(18))
  (left, right) = (patch(tab, 50.0, 115.0), patch(tab, 130.0, 115.0))
  expect left.r > right.r + 80 and left.r > thin.r + 40

  // This one met the flame with its foot.
  tab.click(place(9))
  (foot, lip) = (patch(tab, 110.0, 135.0), patch(tab, 118.0, 70.0))
  expect foot.g > lip.g + 50
}

test "ash lies on the side that met the flame, though the kiln was shut at dusk and at dawn" {
  plan = Plan { items: ducted.items, orders: scheduled("0 3 5 7 10 12 12 12 12 12 12") }
  tab = open_at_dawn(with_openings(plan, all_shut, [0, 11]))
  tab.click(place(18))
  expect patch(tab, 50.0, 115.0).r > patch(tab, 130.0, 115.0).r + 80
  tab.click(place(9))
  expect patch(tab, 110.0, 135.0).g > patch(tab, 118.0, 70.0).g + 50
}

test "a melted glaze is darker where it was hotter, and one that wasn't held long enough is chalky" {
  // These reach 1,256, 1,224 and 1,172 °C, and lapis melts at 1,120.
  tab = open_at_dawn(short_firing)
  expect [17, 18, 19].map(at => standing(tab, at))
    == ["Lapis cup, glossy", "Lapis cup, glossy", "Lapis cup, raw"]
  var colors = List<TestColor>()
  for at in [17, 18, 19] {
    tab.click(place(at))
    colors.push(patch(tab, 110.0, 135.0))
  }

  expect colors[0].b < colors[1].b - 10
  expect colors[1].r < 50 and colors[2].r > 90
}

// What the close-up, All pieces and the Ash view say of the ash on the cup at place 46.
fn top_cups_ash(tab: BrowserTab) -> List<Text> {
  tab.click(place(46))
  close_up = tab.texts(css(".figures dd"))[4]
  tab.click("All pieces")
  listed = tab.texts(in_row("Top chamber, shelf 2, place 2", css("td")))[4]
  tab.click("Ash")
  [close_up, listed] + tab.texts(css("#place-46 .figure"))
}

test "raked ash counts in the close-up, All pieces and the Ash view, and makes bare clay shine" {
  set_time_limit(120s)
  var plan = copy first_plan
  plan.apply(:put(46, :pot(pots.Pot { shape: :cup, glaze: :bare })))
  tab = open_at_dawn(plan)
  expect standing(tab, 46) == "Bare clay cup, raw" and top_cups_ash(tab) == ["11 g", "11", "11 g"]
  box = layout.place(46)
  wall = tab.color_at(css("#scene"), box.x + 4.0, box.y + 20.0)

  for step in ["Plan the next firing", "Write the orders", "Rake the embers: Goro"] {
    tab.click(step)
  }

  fire(tab)
  expect standing(tab, 46) == "Bare clay cup, glossy"
    and top_cups_ash(tab) == ["23 g", "23", "23 g"]
  expect tab.color_at(css("#scene"), box.x + 4.0, box.y + 20.0).g > wall.g + 20
  expect tally(tab) == "123 logs burned, 57 left"
}

test "raked ash shows on a piece's surface, on the side that met the flame" {
  set_time_limit(120s)
  plan = clammed_up(Plan.steady(ducted, scheduled("0\n3 5 7 9 10")), 5)
  var cheeks = List<(TestColor, TestColor)>()
  for is_raked in [false, true] {
    tab = open_at_dawn(Plan { ..plan, raking: [is_raked, false, false] })
    tab.click(place(18))
    expect standing(tab, 18) == "Lapis cup, glossy"
    cheeks.push((patch(tab, 50.0, 115.0), patch(tab, 130.0, 115.0)))
    tab.close()
  }

  [(plain, _), (left, right)] = cheeks else panic("it was fired twice")
  expect left.r > plain.r + 30 and left.r > right.r + 60
}

// Whether firebrick plugs the left half of the middle chamber's vent, and then the right half.
fn middle_vents_plugs(tab: BrowserTab) -> List<Bool> {
  hole = layout.hole(:middle_vent)
  [hole.x + 4.0, hole.right() - 4.0].map(
    x => tab.color_at(css("#scene"), x, hole.bottom() - 4.0).b > 140
  )
}

test "a vent that was half open for an hour is shut at dawn, and half shut on the flame's path" {
  var plan = copy first_plan
  plan.apply(:set_gap(6, :middle_vent, :half))
  plan.apply(:set_gap(7, :middle_vent, :shut))
  tab = open_at_dawn(plan)
  expect harvest(tab) == "48 glossy · 5 raw · 2 cracked"
  expect middle_vents_plugs(tab) == [true, true]
  tab.click("Flame's path")
  expect middle_vents_plugs(tab) == [true, false] and path_crosses(tab, :middle_vent)
}

test "a replay keeps the view and the piece that were picked, and a new firing picks afresh" {
  set_time_limit(120s)
  tab = open_at_dawn(first_plan)
  for step in ["Ash", place(2), "Replay the night", "Skip to dawn"] { tab.click(step) }
  expect tab.attribute("Ash", "aria-pressed") == "true"
  expect story(tab) == ["Lapis jar", "Cracked", "Low chamber, shelf 1, place 3"]
  tab.click("Plan the next firing")
  fire(tab)
  expect tab.attribute("Pots", "aria-pressed") == "true"
  expect story(tab) == ["Bare clay bottle", "Glossy", "Low chamber, shelf 2, place 1"]
  figures = tab.texts(css(".figures dd"))
  expect figures[0] == "1,317 °C" and figures[4] == "73 g"
}
