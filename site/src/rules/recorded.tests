// These figures were recorded from the model, and not worked out by hand. They show when a change
// would make a potter's saved plan fire differently.
import random
import ./dampers { Dampers }
import ./finish { Exposure }
import ./helpers { Tweak, fired_steadily, loaded, old_first_plan }
import ./kiln { Chamber, Opening, space_at }
import ./loading { Gap, Loading }
import ./night { Night }
import ./plan { Plan, first_plan }
import ./wood { Schedule }

// Lays out a figure for each place as `stacked` does, with the highest shelf first.
fn by_shelf(night: Night, figure: fn(Exposure) -> Int) -> List<Text> {
  var lines = List<Text>()
  for row in reverse 0..4 {
    var chambers = List<Text>()
    for chamber in Chamber.all {
      shelf = List.filled_by(5, at => figure(night.exposure_in(space_at(chamber, row, at + 1))))
      chambers.push(shelf.map(number => "{number}".pad_start(4)).join(" "))
    }

    lines.push(chambers.join(" | "))
  }

  lines
}

test "the old first plan gets the heat and ash that it always has" {
  night = Night.fire(old_first_plan)
  expect by_shelf(night, exposure => exposure.peak()) == [
    "1297 1257 1225 1191 1197 | 1317 1281 1252 1223 1233 | 1282 1234 1201 1172 1193",
    "1275 1207 1164 1134 1112 | 1326 1268 1225 1198 1187 | 1308 1247 1201 1169 1154",
    "1317 1268 1222 1199 1197 | 1223 1145 1106 1104 1170 | 1317 1266 1220 1203 1207",
    "1278 1215 1143 1070 1038 | 1291 1194 1172 1136 1113 | 1264 1180 1138 1081 1076",
  ]
  expect by_shelf(night, exposure => exposure.ash) == [
    "  36   32   46   26   40 |   36   32   46   26   42 |   42   22   22    8   33",
    "  54   26   17   15   12 |   54   32   17   16   21 |   40   23   12   11   15",
    "  73   29   10   25   48 |   33   22   17   12   25 |   29   15    5   21   18",
    "  31   34   35   10    9 |   55    4   17   14   15 |   24    8   10    1    5",
  ]
}

test "a plan with vents, half-shut flues and firebricks fires as it always has" {
  tweaks: List<Tweak> = [
    :put(7, :brick), :put(31, :brick), :put(32, :brick), :put(58, :brick),
    :set(:firebox_high, :half), :set(:low_vent, :half), :set(:low_low, :shut),
    :set(:middle_vent, :open), :set(:top_low, :half),
  ]

  night = fired_steadily(loaded(tweaks, from: first_plan.loading_in(0)), old_first_plan.orders)
  expect by_shelf(night, exposure => exposure.peak()) == [
    "1328 1291 1261 1205 1195 | 1311 1293 1248 1110 1057 | 1024  947  880   15 1028",
    "1255 1192 1151 1079 1070 | 1151   15   15  828  820 | 1122 1052 1014 1017 1037",
    "1171 1065   15  859  933 | 1117 1014  954  912  954 | 1152 1081 1021  999  989",
    "1225 1141 1099  986  926 | 1174 1075 1047  998  964 | 1090  980  919  849  836",
  ]
}

// A kiln with a few firebricks, most of its openings passable, and a fire at every hearth.
fn drawn_by_lot(seed: Int) -> (Loading, Schedule) {
  var rng = random.new(seed), tweaks = List<Tweak>(), orders = Schedule {}
  for _ in 0..6 {
    tweaks.push(:put(rng.below(60), if rng.below(2) == 0 { :brick } else { :nothing }))
  }

  for opening in Opening.all { tweaks.push(:set(opening, Gap.all[rng.below(5) % 3])) }
  for turn in 0..48 {
    orders.turns[turn] = rng.below(if turn % 4 == 0 { 13 } else { 6 })
  }

  (loaded(tweaks, from: first_plan.loading_in(0)), orders)
}

// This would change with a hundredth of a degree or a milligram of ash, anywhere and at any time.
fn fingerprint(night: Night) -> Int {
  var mixed = 0
  for spots in night.history {
    for spot in spots {
      for figure in [spot.warmth, spot.ash, spot.flame.warmth, spot.flame.ash] {
        mixed = (mixed * 1009 + figure) % 1_000_000_007
      }
    }
  }

  mixed
}

// These were recorded before an opening could change during the night.
test "a plan whose openings never change gets exactly the heat and ash that it always has" {
  found = List.filled_by(12, seed => {
    (loading, orders) = drawn_by_lot(seed)
    fingerprint(fired_steadily(loading, orders))
  })

  expect found == [
    10838013, 462933235, 202359368, 566759497, 14641485, 507823706,
    168168322, 567886461, 174836760, 665782059, 262452723, 825875857,
  ]
}

// A kiln that's drawn by lot, in which some of the openings change during the night.
fn worked_by_lot(seed: Int) -> Plan {
  (loading, orders) = drawn_by_lot(seed)
  var rng = random.new(100 + seed), plan = Plan.steady(loading, orders)
  for _ in 0..8 {
    plan.apply(:set_gap(rng.below(12), Opening.all[rng.below(11)], Gap.all[rng.below(3)]))

    // When these plans were recorded, a change was forgotten once the hour before matched it.
    plan.dampers = Dampers { hours: plan.dampers.hours }
  }

  plan
}

// These were recorded before a stoker could rake.
test "a plan in which nobody rakes gets exactly the heat and ash that it always has" {
  plans = [first_plan] + List.filled_by(7, seed => worked_by_lot(seed))
  expect plans.map(plan => fingerprint(Night.fire(plan)))
    == [111601118, 997831151, 150535562, 285849785, 260162580, 789269392, 25040921, 142137498]
}

// These were recorded while raked ash could still go round by the flues.
test "a raked plan with no pot bricked in gets exactly the heat and ash that it always has" {
  plans = [first_plan] + List.filled_by(7, seed => worked_by_lot(seed))
  expect plans.map(plan => fingerprint(Night.fire(Plan { ..plan, raking: [true; 3] })))
    == [907165284, 962554163, 913651932, 122061190, 499482105, 92750432, 249550223, 608968982]
}
