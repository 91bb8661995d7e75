import random
import ./export_rows
import ./exports
import ./fixtures { at, in_blocks, nine_weights, three_by_three, with_block_held }
import ./repairs { Repair }
import ./sample
import ./trial { Trial }

// Each variety's name, rank and plain mean in its export, and then how it compares.
fn figures(trial: Trial, level: Level = :five_percent) -> List<Text> {
  export_rows.read(exports.by_variety(trial.harvest(), level)).map(row => {
    plain = "{row.cell("Variety")} {row.cell("Rank")} {row.cell("Yield")}"
    "{plain}|{row.cells(["Adjusted", "With the best", "LSD", "CV"])}"
  })
}

test "complete blocks leave the means as they are, and a looser level tells more apart" {
  trial = in_blocks(three_by_three, nine_weights)
  expect figures(trial) == [
    "A 1 12.10|12.10|yes|0.73|2.9",
    "B 2 11.50|11.50|yes|0.73|2.9",
    "C 3 10.00|10.00|no|0.73|2.9",
  ]
  expect figures(trial, level: :ten_percent) == [
    "A 1 12.10|12.10|yes|0.56|2.9",
    "B 2 11.50|11.50|no|0.56|2.9",
    "C 3 10.00|10.00|no|0.56|2.9",
  ]
}

test "a variety that lacks the best block ranks first, but only if the plan gives the blocks" {
  trial = each(
    in_blocks(three_by_three, nine_weights, made: [:leave_out(at(7))]),
    in_blocks(three_by_three, nine_weights.replace("14.5", "0")),
  )
  expect figures(trial) == [
    "A 1 10.90|12.00|yes|1.02|3.3",
    "B 2 11.50|11.50|yes|1.02|3.3",
    "C 3 10.00|10.00|no|1.02|3.3",
  ]

  noted = Trial { ..trial, plan_text: trial.plan_text.replace("Rep", "Notes") }
  expect figures(noted) == [
    "B 1 11.50|11.50|yes|4.13|16.9",
    "A 2 10.90|10.90|yes|4.13|16.9",
    "C 3 10.00|10.00|yes|4.13|16.9",
  ]
  expect export_rows.read(exports.by_plot(noted.harvest())).all(row => row.cell("Block") == "")
}

test "a block that's held back takes no part, and a doubtful plot does" {
  expect figures(with_block_held())
    == ["A 1 10.90|10.90|yes|1.53|3.5", "B 2 10.50|10.50|yes|1.53|3.5", "C 3 8.80|8.80|no|1.53|3.5"]
}

test "each pair has its own margin, so a lower variety can be with the best where a higher isn't" {
  trial = in_blocks("A1 B1 C1 A2 B2 A3 B3", "12 11.2 11.15 13 12.6 14 13.4")
  expect figures(trial) == [
    "A 1 13.00|13.00|yes|0.70|1.1",
    "B 2 12.40|12.40|no|0.70|1.1",
    "C 3 11.15|12.25|yes|0.70|1.1",
  ]

  compared = Comparison(used_plots(trial.harvest().stops), :five_percent)
  expect ["B", "C"].map(name => compared.margins()?.between("A", name).to_fixed(2))
    == ["0.50", "0.79"]
}

test "a variety is with the best by its margin with any that ranks 1" {
  // A and Z tie, and B trails both by 0.60. Its margins with them are 0.50 and 0.79.
  (first, last) = each(("A", "Z"), ("Z", "A"))
  trial = in_blocks("{first}1 B1 {last}1 {first}2 B2 {first}3 B3", "12 11.2 11.9 13 12.6 14 13.4")
  expect figures(trial)[2] == "B 3 12.40|12.40|yes|0.70|1.1"
}

test "a chain of blocks gives adjusted yields but no margins, and neither once it's cut" {
  (plots, weights) = ("A1 B1 B2 C2 D3", "10 9 12 11.5 0")
  expect figures(in_blocks(plots, weights))
    == ["A 1 10.00|11.50|||", "B 2 10.50|10.50|||", "C 3 11.50|10.00|||", "D  ||||"]
  expect figures(in_blocks(plots, weights, made: [:leave_out(at(3))]))
    == ["C 1 11.50||||", "A 2 10.00||||", "B 3 9.00||||", "D  ||||"]
}

test "a lone variety is averaged over its blocks, and has no margins" {
  expect figures(in_blocks("A1 A1 A2 B2", "8 10 12 0")) == ["A 1 10.00|10.50|||", "B  ||||"]
}

test "in a perfect fit, only those that rank 1 are with the best" {
  expect figures(in_blocks("A1 B1 C1 A2 B2 C2", "9.1 9.1 9.09 12.3 12.3 12.29")) == [
    "A 1 10.70|10.70|yes|0.00|0.0",
    "B 1 10.70|10.70|yes|0.00|0.0",
    "C 3 10.69|10.69|no|0.00|0.0",
  ]
}

test "eight of the sample's hybrids are with the best" {
  found = figures(sample.trial())
  expect found[0].starts_with("Loess 101 1 250.1|249.4|yes|17.4|")
  expect found.count(row => row.contains("|yes|")) == 8
}

// Up to five varieties in up to five blocks, with a weight in grams for each plot.
fn draw(edit rng: random.Rng) -> List<(Text, Int)> {
  (varieties, blocks) = (1 + rng.below(5), 1 + rng.below(5))
  List.filled_by(
    1 + rng.below(24),
    _ => (
      "{["A", "B", "C", "D", "E"][rng.below(varieties)]}{rng.below(blocks)}",
      5000 + rng.below(9000),
    ),
  )
}

fn trial_of(plots: [(Text, Int)], made: [Repair] = []) -> Trial {
  weights = plots.map(plot => (F64(plot.1) / 1000.0).to_fixed(3))
  in_blocks(plots.map(plot => plot.0).join(" "), weights.join(" "), made: made)
}

test "raising a block changes no LSD, and no difference but in its last place" (
  seed: u16,
  level: Level,
) {
  var rng = random.new(seed)
  plots = draw(edit rng)
  (block, rise) = (plots[rng.below(plots.size)].0[1], 1 + rng.below(90_000))
  raised = plots.map(((plot, grams)) => (plot, if plot[1] == block { grams + rise } else { grams }))
  before = Comparison(used_plots(trial_of(plots).harvest().stops), level)
  after = Comparison(used_plots(trial_of(raised).harvest().stops), level)
  expect after.margins()?.lsd() == before.margins()?.lsd()
  expect after.adjusted.keys() == before.adjusted.keys()
  rises = after.adjusted.map((name, amount) => amount.units - before.adjusted[name].units)
  expect rises.all(one => one > 0 and rises.all(other => one - other <= 1))
}

test "a plot that isn't used changes no figure, whatever its variety, block and weight" (
  seed: u16,
  level: Level,
) {
  var rng = random.new(seed)
  plots = draw(edit rng)
  (place, extra) = (rng.below(plots.size + 1), each("A0", "A9", "Z0", "Z9"))
  (grams, is_left_out) = each((0, false), (77_000, true))
  made: List<Repair> = if is_left_out { [:leave_out(at(place + 1))] } else { [] }
  with_extra = trial_of(plots[..place] + [(Text(extra), grams)] + plots[place..], made: made)
  expect figures(with_extra, level: level)
      .filter(row => not row.starts_with("Z  |||"))
      .filter(row => not row.starts_with("A  |||"))
    == figures(trial_of(plots), level: level)
}

test "2,000 plots give back the varieties that made them, in few blocks or in many" {
  set_time_limit(120s)
  (varieties, blocks) = each((1000, 2), (20, 100), (1000, 100), (2, 1000))

  // The second half of the field is sown a few plots further on, so that its blocks overlap the
  // first's.
  plots = List.filled_by(2000, index => {
    (variety, block) = ((index + index / 1000 * 7) % varieties, index * blocks / 2000)
    Used {
      variety: "{variety}",
      block: "{block}",
      amount: Precise.units(9_000_000 + 1000 * variety + 2000 * block),
    }
  })

  found = Comparison(plots, :five_percent)
  for variety in 0..varieties {
    expect found.adjusted["{variety}"].units == 9_000_000 + 1000 * variety + 1000 * (blocks - 1)
  }

  expect found.margins()?.lsd().to_fixed(6) == "0.000000"
}
