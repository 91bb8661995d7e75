import big { Nat }
import ./drawn { Sown }
import ./export_rows { ExportRow }
import ./exports
import ./fixtures { at, filling, with_light_plot }
import ./grain { Units }
import ./repairs { Repair }
import ./sample
import ./student { Level }
import ./trial { Trial }
import ./wording

// Each plot's moisture, with a star if it's filled in, and then its yield or why it has none.
fn plots(trial: Trial) -> List<Text> {
  trial.harvest().stops.filter(stop => stop.cell.kind == :plot).map(stop => {
    moisture = stop.moisture()?.to_fixed(2) else "–"
    outcome = match stop.outcome {
      :used(amount) => wording.yield(amount, :metric)
      :missing(gap) => Text(gap.label)
    }

    "{moisture}{if stop.filled is none { "" } else { "*" }} {outcome}"
  })
}

fn varieties(trial: Trial, level: Level = :five_percent) -> List<ExportRow> {
  export_rows.read(exports.by_variety(trial.harvest(), level))
}

fn unticked(trial: Trial) -> Trial { Trial { ..trial, fills_moistures: false } }

test "a variety no longer gains by a light plot that has no moisture" {
  trial = with_light_plot()
  expect plots(unticked(trial))[4] == "– No moisture"
  expect varieties(unticked(trial)).map(row => row.texts.join("|")) == [
    "A|1|11.68|102|0.32|21.0|2|0|1|0|11.26|yes|1.20|0.9",
    "B|2|10.67|96|0.49|18.0|3|0|0|0|10.67|yes|1.20|0.9",
  ]

  expect plots(trial)[4] == "21.00* 6.54"
  expect varieties(trial).map(row => row.texts.join("|")) == [
    "B|1|10.67|103|0.49|18.0|3|0|0|0|10.67|yes|5.56|15.3",
    "A|2|9.97|97|1.72|21.0|3|0|0|0|9.97|yes|5.56|15.3",
  ]
}

test "each plot counts once, a half goes up, and a filled moisture isn't passed on" {
  trial = filling("A A A A", "5 18.01 / 15 21.02 / 8 NA / 9 0")
  expect plots(trial)[2..] == ["19.52* 7.62", "19.52* 8.57"]
}

test "a joined plot counts with its combined moisture, and one reading makes it its own" {
  list = "4 18 / 8 21 / 10 23 / 6 NA / 3 NA / 9 24.5 / 1 NA"
  expect plots(filling("A A A A", list, made: [:join(1), :join(4), :join(6)]))
    == ["20.00 11.36", "23.00 9.11", "22.50* 8.25", "24.50 8.93"]
}

test "a joined plot's moisture isn't rounded before the mean is" {
  // Three thirds make an exact half, which goes up.
  thirds = "2 20 / 1 20.01 / 2 20 / 1 20.01 / 2 20 / 1 20.01 / 9 20.01 / 8 NA"
  expect plots(filling("A A A A A", thirds, made: [:join(1), :join(3), :join(5)]))[4]
    == "20.01* 7.57"

  // This is under a half by 25 trillionths, and goes down.
  nearly = "100000 20 / 99999.999 20.01 / 8 NA"
  expect plots(filling("A A", nearly, made: [:join(1)]))[1] == "20.00* 7.57"
}

test "no moisture comes from another variety or a border, and only grain is given one" {
  expect plots(filling("A B border A A", "10 20 / 9 NA / 11 18 / NA NA / 0 0"))
    == ["20.00 9.47", "– No moisture", "– No weight", "– Weighs nothing"]
}

test "a doubtful plot gives its moisture, and a filled plot can have a doubt" {
  trial = filling("A alley A", "10 20 / 5 18 / 8 NA")
  expect plots(trial) == ["20.00 9.47", "20.00* 7.57"]
  expect trial.harvest().stops.map(stop => stop.doubt) == [:alley_has_grain, none, :alley_has_grain]
  expect varieties(trial)[0].cell("Doubtful") == "2"
}

test "a plot that's left out isn't filled" {
  trial = with_light_plot(made: [:leave_out(at(5))])
  expect plots(trial)[4] == "– Left out" and varieties(trial) == varieties(unticked(trial))
}

test "a plot that isn't used gives no moisture, though it has a reading" {
  none_made = List<Repair>()
  (last, made, shown) = each(
    ("9 30", [Repair.leave_out(at(3))] + none_made, "30.00 Left out"),
    ("9 30 / 9 31", [Repair.pin(at(2), 1)] + none_made, "30.00 Held back"),
    ("0.5 30", none_made, "30.00 Weighs nothing"),
    ("NA 30", none_made, "– No weight"),
  )
  expect plots(filling("A A A", "10 20 / 8 NA / {last}", made: made))
    == ["20.00 9.47", "20.00* 7.57", shown]
}

test "a plot that's held back isn't filled, even in its preview" {
  trial = filling("A A", "10 20 / 8 NA / 7 NA", made: [:pin(at(1), 0)])
  expect plots(trial) == ["20.00 9.47", "– Held back"]
}

test "a plot whose yield is impossible neither gives a moisture nor takes one" {
  plan_text = "range,column,variety,area\n1,1,A,10\n1,2,A,0.01\n1,3,A,0.01\n1,4,A,10"
  expect plots(Trial { ..filling("A", "10 20 / 9000 30 / 9000 NA / 8 NA"), plan_text })
    == ["20.00 9.47", "30.00 Impossible yield", "– Impossible yield", "20.00* 7.57"]
}

test "a variety gives its moisture however it's spelled" {
  expect plots(filling("A a", "10 20 / 8 NA"))[1] == "20.00* 7.57"
}

test "the sample has nothing to fill" {
  expect Trial { ..sample.trial(), fills_moistures: true }.harvest() == sample.trial().harvest()
}

test "the mean of two readings is right for every half from 0.015 to 99.985" {
  for low in 1..9999 {
    readings = [F64(low) / 100.0, F64(low + 1) / 100.0]
    expect rounded_mean(readings).units == low + 1 and rounded_mean(readings[..1]).units == low
  }
}

test "so is that of 2,000" {
  expect rounded_mean(List.filled(1000, 18.01) + List.filled(1000, 21.02)) == 19.52
  expect rounded_mean(List.filled(2000, 99.99)) == 99.99
}

// The mean as an exact fraction, and then in hundredths, with a half going up.
fn exact_mean(givers: [Sown]) -> Moisture? {
  var above = Nat.zero(), below = nat(1)
  for plot in givers {
    (weight, moisture) = if plot.event == :split {
      (Int(plot.rest.0), Int(plot.rest.1))
    } else {
      (0, 0)
    }

    (water, grain) =
      (nat(plot.weight * plot.moisture + weight * moisture), nat(plot.weight + weight))
    above = above.mul(grain).add(water.mul(below))
    below = below.mul(grain)
  }

  below = below.mul(nat(givers.size))
  rounded = try above.mul(nat(200)).add(below).div_rem(below.mul(nat(2)))
  Moisture.units(Int(try rounded.quotient.to_u64()))
}

fn nat(number: Int) -> Nat { Nat.from_u64(u64(number)) }

test "filling gives the same figures as typing each mean into the list" (
  others: List<Sown>,
  first: Sown,
  units: Units,
  level: Level,
) {
  sown = [Sown { ..first, event: :unsampled }] + others
  means = sown.map(plot => {
    if plot.event != :unsampled { return none }
    exact_mean(sown.filter(other => other.hybrid == plot.hybrid and other.event.status == "Used"))
  })

  var lines: List<Text> = ["77 17"]
  for index, plot in sown {
    lines.append(if means[index] is some(mean) { ["{plot.weight} {mean}"] } else { plot.lines() })
  }

  filled = Trial { ..drawn.trial(sown, units), fills_moistures: true }
  typed = Trial { ..unticked(filled), log_text: (lines + ["66 16"]).join("\n") }
  (stops, wanted) = (filled.harvest().stops, typed.harvest().stops)
  expect stops[1..=sown.size].map(stop => stop.filled) == means
  expect stops.map(stop => (stop.outcome, stop.doubt))
    == wanted.map(stop => (stop.outcome, stop.doubt))
  expect varieties(filled, level: level) == varieties(typed, level: level)
}
