// Looks for the place where the list slipped, and for a likely cause. These are only suggestions:
// nothing here changes the layout until the agronomist accepts it.
import ./harvest { Harvest, grain_of }
import ./layout { Stretch, Load }
import ./log { Weighing }
import ./plan { Spot }
import ./repairs { Repair }

pub type Clue =
  | split(first: Load, second: Load)  // Two light loads make one usual one.
  | repeat(first: Load, second: Load)
  | merged(load: Load, first: Spot, second: Spot)  // One load is heavy enough for two plots.
  | fence(pins: List<Repair>)  // There's no cause in sight, but pinned alleys would hold back less.

pub fn Clue.repairs(self) -> List<Repair> {
  match self {
    :split(_, second) => [:join(second.first)]
    :repeat(_, second) => [:drop(second.first)]
    :merged(_, first, second) => [:skip(first), :leave_out(second)]
    :fence(pins) => pins
  }
}

// `suspects` are the stops after the last alley that's right, and before the first that's wrong.
pub data Slip { stretch: Stretch, suspects: List<Spot>, clue: Clue? }

// The stop to look at first.
pub fn Slip.place(self) -> Spot? {
  match @clue {
    some(:split(load, _) | :repeat(load, _)) =>
      @stretch.spots.get(try @stretch.loads.find_where(it => it.has(load.first)))
    some(:merged(_, spot, _)) => spot
    else => if @suspects.is_empty() {
      @stretch.pin_before else @stretch.pin_after
    } else {
      @suspects[0]
    }
  }
}

// There's one for each stretch whose counts disagree. There's also one if the counts agree but an
// alley has grain, since a skip and a double can cancel out.
pub fn find(harvest: Harvest) -> List<Slip> {
  // Two weighings that read the same are never offered as a join, which would count grain twice.
  claim every slip in result { not joins_twins(slip.clue, harvest.weighings) }

  usual = Usual { weight: usual_weight(harvest), area: usual_area(harvest) }
  var found = List<Slip>()
  for stretch in harvest.stretches {
    (from, to) = suspect_range(harvest, stretch)
    if stretch.is_crossed or (to == stretch.spots.size and not stretch.is_held) { continue }
    clue = cause(harvest, stretch, from, to, usual) else fence(harvest, stretch, from, to)
    found.push(Slip { stretch, suspects: stretch.spots[from..to], clue })
  }

  found
}

spec fn joins_twins(clue: Clue?, weighings: [Weighing]) -> Bool {
  some(:split(first, second)) = clue else return false
  any one in first.first..first.end {
    any other in second.first..second.end { weighings.get(one) == weighings.get(other) }
  }
}

// What a plot of this area is expected to weigh.
data Usual { weight: F64, area: F64 }

// The median of the weighings that have grain.
pub fn usual_weight(harvest: Harvest) -> F64 {
  weights = harvest.weighings.filter_map(weighing => weighing.weight)
  full = weights.filter(weight => not harvest.settings.is_nothing(weight)).sorted()
  F64(full.get(full.size / 2) else 0)
}

// The median of the plots' areas.
fn usual_area(harvest: Harvest) -> F64 {
  plots = harvest.plan.cells.values().filter(cell => cell.kind == :plot)
  areas = plots.map(plot => harvest.settings.area_of(plot)).sorted()
  areas.get(areas.size / 2) else panic("a plan has a plot")
}

// Only plots' sizes are used, so a border is expected to weigh what's usual.
fn expected_weight(harvest: Harvest, spot: Spot, usual: Usual) -> F64 {
  cell = harvest.plan.cells.get(spot) else panic("a route has only the plan's spots")
  if cell.kind != :plot { return usual.weight }
  usual.weight * (harvest.settings.area_of(cell) / usual.area)
}

fn suspect_range(harvest: Harvest, stretch: Stretch) -> (Int, Int) {
  var from = 0
  for index, spot in stretch.spots {
    if is_alley(harvest, spot) {
      if weight_at(harvest, stretch, index) is not none { return (from, index) }
    } else if 0 < index <= stretch.loads.size and confirms_count(harvest, stretch, index - 1) {
      from = index
    }
  }

  (from, stretch.spots.size)
}

// Alleys come at even steps, so one can be empty by luck, as when a whole pass was missed. It only
// confirms the count if counting back from the next pin wouldn't fit there just as well.
fn confirms_count(harvest: Harvest, stretch: Stretch, index: Int) -> Bool {
  if not is_alley(harvest, stretch.spots[index]) { return false }
  shift = stretch.surplus()
  shift == 0 or (index + shift >= 0 and not looks_right(harvest, stretch, index, index + 2, shift))
}

fn is_alley(harvest: Harvest, spot: Spot) -> Bool { harvest.plan.cells.get(spot)?.kind == :alley }

// It's none unless the stretch has such a load, with grain in it.
fn weight_at(harvest: Harvest, stretch: Stretch, index: Int) -> F64? {
  weight = try grain_of(try stretch.loads.get(index), harvest.weighings)?.weight
  if harvest.settings.is_nothing(weight) { none } else { F64(weight) }
}

// Two plots can weigh the same by chance, so a cause has to move the list the way that it slipped.
fn cause(harvest: Harvest, stretch: Stretch, from: Int, to: Int, usual: Usual) -> Clue? {
  claim not joins_twins(result, harvest.weighings)

  slipped_by = shift_at(harvest, stretch, to) else stretch.surplus()
  var clues = List<(Clue, F64)>()
  for index in from..to {
    expected = expected_weight(harvest, stretch.spots[index], usual)
    clue = if slipped_by < 0 {
      merge_at(harvest, stretch, index, usual)
    } else {
      double_at(harvest, stretch, index, expected)
    }

    if clue is some(found) and found.repairs().all(it => harvest.repairs.clash_with(it) is none) {
      clues.push((found, misfit(found, harvest, expected)))
    }
  }

  clues.min_by(((_, off_by)) => off_by)?.0
}

// Two poor plots can pass for a split, so the pair that's nearest to its own plot is preferred.
fn misfit(clue: Clue, harvest: Harvest, expected: F64) -> F64 {
  :split(first, second) = clue else return 0.0
  weights = [first, second].filter_map(load => grain_of(load, harvest.weighings)?.weight)
  (weights.sum(weight => F64(weight)) - expected).abs()
}

fn double_at(harvest: Harvest, stretch: Stretch, index: Int, expected: F64) -> Clue? {
  claim not joins_twins(result, harvest.weighings)

  total = (try weight_at(harvest, stretch, index)) + (try weight_at(harvest, stretch, index + 1))
  (first, second) = (stretch.loads[index], stretch.loads[index + 1])

  // If the first was joined, the second may repeat just its last weighing.
  for earlier in [first, Load { first: first.end - 1, end: first.end }] {
    if grain_of(earlier, harvest.weighings) == grain_of(second, harvest.weighings) {
      return :repeat(earlier, second)
    }
  }

  if share_a_reading(first, second, harvest.weighings) { return none }

  // Together they're nearer to one plot than to two.
  if total <= 1.5 * expected { :split(first, second) } else { none }
}

fn share_a_reading(first: Load, second: Load, weighings: [Weighing]) -> Bool {
  weighings[first.first..first.end].any(it => weighings[second.first..second.end].has(it))
}

fn merge_at(harvest: Harvest, stretch: Stretch, index: Int, usual: Usual) -> Clue? {
  (first, second) = (stretch.spots[index], try stretch.spots.get(index + 1))
  if is_alley(harvest, second) { return none }
  weight = try weight_at(harvest, stretch, index)
  (own, next) = (expected_weight(harvest, first, usual), expected_weight(harvest, second, usual))

  // A plot that's much larger than the next would be heavy enough for both by itself.
  if weight < 0.8 * (own + next) or weight < 1.2 * own { return none }
  :merged(stretch.loads[index], first, second)
}

// How many stops from a wrong alley on have to look right before a shift is believed.
const stops_to_agree = 6

// How many loads too many came before the stop at `index`, to judge by the stops that follow it.
fn shift_at(harvest: Harvest, stretch: Stretch, index: Int) -> Int? {
  if index == stretch.spots.size { return none }
  likelier = if stretch.surplus() < 0 { -1 } else { 1 }
  for shift in [likelier, -likelier, stretch.surplus()] {
    end = min(index + stops_to_agree, min(stretch.spots.size, stretch.loads.size - shift))
    if index + shift >= 0 and index < end and looks_right(harvest, stretch, index, end, shift) {
      return shift
    }
  }

  none
}

fn looks_right(harvest: Harvest, stretch: Stretch, from: Int, to: Int, shift: Int) -> Bool {
  for index in from..to {
    is_empty = weight_at(harvest, stretch, index + shift) is none
    if is_empty != is_alley(harvest, stretch.spots[index]) { return false }
  }

  true
}

fn fence(harvest: Harvest, stretch: Stretch, from: Int, to: Int) -> Clue? {
  var pins = List<Repair>()
  if from > 0 and stretch.is_held {
    pins.push(:pin(stretch.spots[from - 1], stretch.loads[from - 1].first))
  }

  if shift_at(harvest, stretch, to) is some(shift) {
    pins.push(:pin(stretch.spots[to], stretch.loads[to + shift].first))
  }

  if pins.is_empty() { none } else { :fence(pins) }
}

// Neighboring pins that come in one order along the route, and in the other in the log.
pub fn crossed_pins(harvest: Harvest) -> List<(Spot, Spot)> {
  harvest.stretches.filter_map(stretch => {
    (before, after) = (try stretch.pin_before, try stretch.pin_after)
    is_backward = (try harvest.repairs.pin_at(before)) > (try harvest.repairs.pin_at(after))
    if is_backward { some((before, after)) } else { none }
  })
}
