import sim
import ./grain { Units }
import ./fixtures { at, strip }

const made: List<Repair> = [:pin(at(1), 0), :skip(at(2)), :pin(at(4), 2), :drop(4)]

fn stale_after(map: Str, lines: Str) -> List<Repair> {
  revised = strip(map, lines)
  stale_repairs(
    strip("A B C - -", "9 / 8 / 0 / 0 / 7", made: made),
    revised.plan,
    revised.weighings,
  )
}

test "repairs outlast a corrected weight, and more lines at the end" {
  expect stale_after("A B C - -", "9 / 8.5 / 0 / 0 / 7") == []
  expect stale_after("A B C - - D", "9 / 8 / 0 / 0 / 7 / 6") == []
}

test "repairs don't outlast a line that's deleted before them, even on an equal reading" {
  expect stale_after("A B C - -", "9 / 0 / 0 / 7") == [:pin(at(4), 2), :drop(4)]
}

test "repairs don't outlast a line that's deleted before them and another that's added after" {
  expect stale_after("A B C - -", "9 / 0 / 0 / 7 / 6") == [:pin(at(4), 2), :drop(4)]
  expect stale_after("A B C - -", "9 / 0 / 0 / 6 / 7") == [:pin(at(4), 2)]
}

// The repairs that an edit of the list would remove.
fn stale_lines(before: Str, after: Str, repair: Repair) -> List<Repair> {
  revised = strip("A", after)
  stale_repairs(strip("A", before, made: [repair]), revised.plan, revised.weighings)
}

test "a pin doesn't pass to the next alley when the list moves by a whole range" {
  pin = Repair.pin(at(1), each(1, 3, 5))
  expect stale_lines(
    "9 / 0 / 8 / 0 / 7 / 0",
    each("8 / 0 / 7 / 0 / 6 / 0", "6 / 0 / 9 / 0 / 8 / 0"),
    pin,
  ) == [pin]
}

test "a repeat's drop doesn't pass to its twin when the repeat is deleted" {
  expect stale_lines("9 / 8 / 8 / 7", each("9 / 8 / 7", "9 / 8 / 7 / 6"), :drop(1)) == [:drop(1)]
}

test "a repair doesn't pass to the next alley when its own is deleted with the plot after it" {
  repair = each(Repair.drop(1), :pin(at(1), 1))
  expect stale_lines(
    "9 / 0 / 8 / 0 / 7 / 6",
    each("9 / 0 / 7 / 6", "9 / 0 / 7 / 6.5", "9 / 0 / 7 / 6 / 5 / 4"),
    repair,
  ) == [repair]
  expect stale_lines(
    "9 / 0 / 7 / 6",
    each("9 / 0 / 8 / 0 / 7 / 6", "9 / 0 / 8 / 0 / 7 / 6.5"),
    repair,
  ) == [repair]
}

test "drops don't pass to their twins when lines that were pasted twice are deleted" {
  repair = Repair.drop(each(1, 2))
  expect stale_lines("9 / 8 / 7 / 8 / 7 / 6", "9 / 8 / 7 / 6", repair) == [repair]
}

test "a join doesn't pass to another first half, but outlasts a correction of it" {
  expect stale_lines("9 / 4 / 5 / 7", "3 / 9 / 5 / 7", :join(2)) == [:join(2)]
  expect stale_lines("9 / 4 / 5 / 7", "9 / 4.5 / 5 / 7", :join(2)) == []
}

test "repairs outlast corrections on both sides of them, and a line that's deleted after them" {
  pin = Repair.pin(at(1), each(1, 2))
  expect stale_lines("9 / 8 / 0 / 7 / 6", each("9.5 / 8 / 0 / 7.5 / 6", "9 / 8 / 0 / 6"), pin) == []
  expect stale_lines("9 / 8 / 0 / 7 / 6", "9 / 8.5 / 0 / 7.5 / 6", :pin(at(1), 2)) == []
}

test "repairs don't pass to another plot" {
  expect stale_after("A C B", "9 / 8 / 0 / 0 / 7") == [:skip(at(2)), :pin(at(4), 2)]
}

// The repairs that an edit of the plan would remove.
fn stale_cells(before: Str, after: Str, repair: Repair) -> List<Repair> {
  revised = strip(after, "0")
  original = strip(before, "0", made: [repair])
  stale_repairs(original, revised.plan, revised.weighings)
}

const first_alley = Spot { range: 2, column: 1 }

test "a repair doesn't pass to a cell that reads alike when a map's cells move over" {
  map = "C D / - - / A B"
  pin = Repair.pin(first_alley, 0)
  expect stale_cells(map, "C D / - - / A B / - - / border border", pin) == [pin]
  expect stale_cells(map, "border C D / - - - / border A B", pin) == [pin]
  expect stale_cells(map, "D / - / B", pin) == [pin]
  expect stale_cells(map, "C D / - - / A B / A E", :skip(at(1))) == [:skip(at(1))]
}

test "a repair outlasts a map's growing at the top or the right, and another cell's correction" {
  revised = each(
    "E F / - - / C D / - - / A B",
    "C D E / - - - / A B F",
    "C D / - - / E B",
    "C D / E F / - - / A B",
  )
  expect stale_cells("C D / - - / A B", revised, :pin(first_alley, 0)) == []
}

test "a plot that has a number keeps its repair whatever happens to the others" {
  before = "plot,range,column,variety / 101,1,1,A / 102,1,2,B"
  after = "plot,range,column,variety / 101,1,1,C / 102,1,2,B / 103,1,3,D"
  expect stale_cells(before, after, :pin(at(2), 0)) == []
}

// A way to write a measure, and how much of that unit makes one step.
data Spelling { units: Units, is_area: Bool, names: List<Text>, step: Exact }
type Exact = Decimal(7)
type Steps = Int where 1 <= it <= 4000

const spellings = [
  Spelling { units: :us, is_area: false, names: ["", "ft", "Feet", "foot", "'"], step: 0.0625 },
  Spelling { units: :us, is_area: false, names: ["in.", "inch", "inches", "\u{2033}"], step: 0.75 },
  Spelling {
    units: :us,
    is_area: true,
    names: ["", "square feet", "sq. ft.", "sqft", "ft2", "ft²", "ft^2", "SF", "ft"],
    step: 0.4356,
  },
  Spelling { units: :us, is_area: true, names: ["ac", "acre", "acres"], step: 0.00001 },
  Spelling { units: :metric, is_area: false, names: ["", "m", "meters", "metre"], step: 0.005 },
  Spelling {
    units: :metric,
    is_area: true,
    names: ["", "square meters", "square metres", "sq m", "sqm", "m2", "m²", "m^2", "m"],
    step: 0.125,
  },
  Spelling { units: :metric, is_area: true, names: ["ha", "hectare", "hectares"], step: 0.0000125 },
]

test "a plot's yield is the same in whichever unit its size is written" (
  units: Units,
  steps: Steps,
) {
  measure = sim.one_of(["length", "width", "area"])
  pattern = sim.one_of(["M (U)", "Plot M [U]", "Harvested plot M (U)", "M_harvest (U)"])
  settings = Settings { units, length: 20, width: 4 }
  ways = spellings.filter(way => way.units == units and way.is_area == (measure == "area"))
  var yields = List<F64>()
  for way in ways {
    for name in way.names {
      heading = pattern.replace("M", measure).replace("U", name)
      plan = "range,column,variety,{heading}\n1,1,Oak,{way.step * steps}"
      stop = Trial { plan_text: plan, log_text: "28 15.5", settings }.harvest().stops[0]
      yields.push(F64(stop.outcome.yield() else panic("the plot was weighed")))
    }
  }

  // The first way is in feet or meters. 28 lb is half a bushel, and 28 kg is 0.028 t.
  other_side = match measure {
    "length" => 4.0
    "width" => 20.0
    else => 1.0
  }

  area = F64(ways[0].step * steps) * other_side
  by_hand = (if units == :us { 0.5 * 43_560.0 } else { 0.028 * 10_000.0 }) / area
  expect (yields[0] - by_hand).abs() < 0.000001
  expect yields.all(it => it == yields[0])
}
