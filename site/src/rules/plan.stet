// The field plan: what was planted where.
import json { Json }
import ./log { Hundredths }

// Ranges count up from the bottom of the picture, and columns from its left.
pub data Spot { range: Int, column: Int }
pub Spot is Json

// What a cell is called if the plan gives it no plot number.
pub fn Spot.label(self) -> Text { "R{@range}C{@column}" }

// The combine weighs at all three. An alley is bare ground, and a border is corn outside the trial.
pub type Kind = plot | alley | border

// A plan names an alley or a border in place of a variety.
pub fn kind_of(variety: Str) -> Kind {
  match variety.lower_ascii() {
    "alley" | "empty" | "-" | "." => :alley
    "border" | "buffer" | "fill" | "filler" => :border
    else => :plot
  }
}

// A length or an area, in feet or meters.
pub type Measure = Hundredths where 0 < it <= 1_000_000, "Give a number above 0."

// One from the plan. It has places enough that no digits are lost from acres or hectares.
pub type Trillionths = Decimal(12)
pub type PlotSize = Trillionths where 0.005 <= it < 1_000_000.005

// A plot has a block, or measures of its own, only where the plan gives them.
pub data Cell {
  kind: Kind,
  name: Text,
  variety: Text = "",
  block: Text? = none,
  length: PlotSize? = none,
  width: PlotSize? = none,
  area: PlotSize? = none,
}

pub fn Cell.title(self) -> Text { "{@kind.name} {@name}" }

// `ranges` and `columns` are the numbers in use, in order. The combine doesn't stop at a spot that
// has no cell.
pub type Plan {
  pub readonly cells: Map<Spot, Cell>,
  pub readonly ranges: List<Int>,
  pub readonly columns: List<Int>,
}

pub fn Plan.new(take cells: Map<Spot, Cell>) -> Plan {
  spots = cells.keys()
  Plan {
    cells,
    ranges: distinct(spots.map(spot => spot.range)),
    columns: distinct(spots.map(spot => spot.column)),
  }
}

fn distinct(numbers: [Int]) -> List<Int> {
  var found = List<Int>()
  for number in numbers.sorted() {
    if found.last() != number { found.push(number) }
  }

  found
}

// How many columns are to the left of a spot, and how many ranges are below it.
pub fn Plan.offsets(self, spot: Spot) -> (Int, Int) {
  (@columns.partition_point(it => it < spot.column), @ranges.partition_point(it => it < spot.range))
}

pub fn Plan.has_alleys(self) -> Bool { @cells.any((_, cell) => cell.kind == :alley) }

// A trial whose plan gives no blocks is one block.
pub fn Plan.block_count(self) -> Int {
  var blocks = Set<Text>()
  for _, cell in @cells {
    if cell.block is some(block) { blocks.add(block) }
  }

  max(blocks.size, 1)
}

pub fn Plan.title_at(self, spot: Spot) -> Text {
  @cells.get(spot)?.title() else "range {spot.range}, column {spot.column}"
}

// Up and down keep to the column, past any gaps. Left and right go to the nearest cell of the next
// column, so that every cell can be reached, whatever the field's shape.
pub fn Plan.neighbor(self, from: Spot, across: Int, upward: Int) -> Spot? {
  (from_left, from_bottom) = @offsets(from)
  column = try @columns.get(from_left + across)
  ahead = @cells.keys().filter(
    spot => spot.column == column and (across != 0 or (@offsets(spot).1 - from_bottom) * upward > 0)
  )

  ahead.min_by(spot => (@offsets(spot).1 - from_bottom).abs())
}
