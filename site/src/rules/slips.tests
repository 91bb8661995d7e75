import sim
import ./fixtures { at, strip }
import ./sample

const field = "A B - C D E - F G"

fn advice(harvest: Harvest) -> List<Repair> {
  find(harvest).flat_map(slip => slip.clue?.repairs() else [])
}

test "a clean harvest has no slips, though two plots weigh the same" {
  expect find(strip(field, "10 / 10 / 0 / 9 / 11 / 12 / 0 / 10 / 9")) == []
}

test "a split, a repeat and two plots in one weighing are told apart" {
  expect advice(strip(field, "10 / 11 / 0 / 9 / 5.5 / 4.5 / 12 / 0 / 10 / 9")) == [:join(5)]
  expect advice(strip(field, "10 / 11 / 0 / 9 / 5 / 5 / 12 / 0 / 10 / 9")) == [:drop(5)]
  expect advice(strip(field, "10 / 10 / 0 / 9 / 11 / 11 / 12 / 0 / 10 / 9")) == [:drop(5)]
  expect advice(strip(field, "10 / 11 / 0 / 9 / 11 / 12 / 0 / 10 / 9 / 9")) == [:drop(9)]
  expect advice(strip(field, "10 / 11 / 0 / 9 / 21 / 0 / 10 / 9"))
    == [:skip(at(5)), :leave_out(at(6))]
}

test "a heavy plot's split is found, and the likelier of two splits is chosen" {
  expect advice(strip(field, "10 / 11 / 0 / 9 / 7.5 / 6.5 / 12 / 0 / 10 / 10")) == [:join(5)]
  expect advice(strip(field, "10 / 11 / 0 / 7 / 7.5 / 6 / 4 / 0 / 10 / 10")) == [:join(6)]
}

test "a skip that left no trace is fenced in by its alleys, and isn't guessed at" {
  lines = "10 / 11 / 0 / 9 / 9 / 0 / 10 / 9"
  pins = advice(strip(field, lines))
  expect pins == [:pin(at(3), 2), :pin(at(7), 5)]

  [slip] = find(strip(field, lines, made: pins)) else panic("there's one slip")
  expect slip.stretch.spots == [at(4), at(5), at(6)] and slip.suspects == slip.stretch.spots
  expect slip.clue is none
}

test "a skip is fenced in before a run of alleys too" {
  expect advice(strip("A - B C - - - D", "10 / 0 / 9 / 0 / 0 / 0 / 11"))
    == [:pin(at(2), 1), :pin(at(7), 5)]
}

test "alleys that would be empty wherever the slip was don't narrow it down" {
  [slip] = find(strip("A - B - C - D", "10 / 0 / 9 / 0 / 11")) else panic("there's one slip")
  expect slip.suspects.size == 7 and slip.clue is none
}

test "a double and a skip that cancel out are still noticed" {
  [slip] =
    find(strip(field, "10 / 10 / 11 / 0 / 9 / 12 / 0 / 10 / 9")) else panic("there's one slip")
  expect not slip.stretch.is_held and slip.clue?.repairs() == [:drop(1)]
}

test "crossed pins are named" {
  harvest = strip("A B C", "9 / 10 / 11", made: [:pin(at(1), 2), :pin(at(3), 0)])
  expect crossed_pins(harvest) == [(at(1), at(3))] and find(harvest) == []
}

test "each of the sample's slips is among the suspects" {
  slips = find(sample.trial().harvest())
  for index, spot in [sample.split_at, sample.repeated_at, sample.skipped_at] {
    expect slips[index].suspects.has(spot) and slips[index].suspects.size == 3
  }
}

test "the sample is offered a join, a drop and a pin" {
  expect advice(sample.trial().harvest())
    == [:join(51), :drop(157), :pin(Spot { range: 4, column: 17 }, 244)]
}

table Reading | line: Str {
  nothing     | "0"
  half        | "5"
  other_half  | "4"
  usual       | "10"
  double      | "20"
  blank       | "NA"
}

test "whatever the log, the advice can be followed to an end" (
  alleys: List<Bool>,
  log: List<Reading>,
) {
  map = "A " + alleys.map(is_alley => if is_alley { "-" } else { "A" }).join(" ")
  lines = "10 / " + log.map(reading => reading.line).join(" / ")
  var made = List<Repair>()
  while find(strip(map, lines, made: made)).filter_map(slip => slip.clue).first() is some(clue) {
    made.append(clue.repairs())
    expect made.size <= 2 * (alleys.size + 1) + log.size
  }
}

type Tenths = Int where 10 <= it <= 400

fn written(tenths: Int) -> Text { "{tenths / 10}.{tenths % 10}" }

test "a repeat is dropped however light it is, even if it repeats the end of a joined plot" (
  tenths: Tenths,
) {
  twin = "{written(tenths)} {each("21.4", "NA")}"
  expect advice(strip("A B C", "41 18 / {twin} / {twin} / 42 19")) == [:drop(2)]

  joined = strip("A B C", "41 18 / 3 17 / {twin} / {twin} / 42 19", made: [:join(2)])
  [slip] = find(joined) else panic("there's one slip")
  expect slip.clue == :repeat(Load { first: 2, end: 3 }, Load { first: 3, end: 4 })
  expect slip.place() == at(2)
}

test "a join isn't offered if it would put two weighings that read the same on one plot" {
  lines = "20 18 / 9 17 / 8 17 / 9 17 / 25 19 / 19 18 / 18 18"
  expect advice(strip("A B C D E", lines.replace("9 17 / 25", "9 16 / 25"), made: [:join(2)]))
    == [:join(3)]
  expect advice(strip("A B C D E", lines, made: [:join(2)])) == []
}

// A plot's length, which is also what it weighs.
table Length | meters: Int {
  short      | 6
  usual      | 12
  longer     | 18
  long       | 24
}

type Lengths = List<Length> where 1 <= it.size <= 8

// Its neighbors' moistures differ, so that no line is a repeat.
fn sized(lengths: [Int], weights: [Int]) -> Harvest {
  var plan = "range,column,variety,length"
  for index, length in lengths { plan.add("\n1,{index + 1},A,{length}") }
  strip(
    plan,
    List.filled_by(weights.size, index => "{weights[index]} {15 + index % 2}").join(" / "),
  )
}

test "where plots weigh what their sizes say, the advice names just the slip that there was" (
  drawn: Lengths,
) {
  // Most plots are of the usual length.
  lengths = drawn.map(length => length.meters) + List.filled(drawn.size + 4, 12)
  index = Sim.below(drawn.size)
  (before, own, next) = (lengths[..index], lengths[index], lengths[index + 1])

  split = sized(lengths, before + [own / 3, own - own / 3] + lengths[index + 1..])
  expect advice(split) == [:join(index + 1)]

  merged = sized(lengths, before + [own + next] + lengths[index + 2..])
  expect advice(merged) == [:skip(at(index + 1)), :leave_out(at(index + 2))]

  last_not_cut = sized(lengths, lengths[..lengths.size - 1])
  expect advice(last_not_cut) == []
}

test "where all plots have one size, it makes no difference what that is, or what a border's is" (
  borders: List<Bool>,
  log: List<Reading>,
) {
  cells = ["A"] + borders.map(is_border => if is_border { "border" } else { "A" })
  (length, border_length) = each(("0.7", ""), ("35", "3"))
  var plan = "range,column,variety,length"
  for index, cell in cells {
    plan.add("\n1,{index + 1},{cell},{if cell == "A" { length } else { border_length }}")
  }

  lines = "10 / " + log.map(reading => reading.line).join(" / ")
  expect advice(strip(plan, lines)) == advice(strip(cells.join(" "), lines))
}
