import ./drawn { Hybrid, Small, Sown, average }
import ./comparison { used_plots }
import ./fixtures { at, in_blocks, strip }
import ./repairs { Repair, Repairs }
import ./grain { Settings }
import ./textbook
import ./trial { Trial }

fn lines_of(harvest: Harvest) -> List<Line> {
  lines(harvest, Comparison(used_plots(harvest.stops), :five_percent))
}

fn is_near(found: F64?, wanted: F64?) -> Bool {
  if (found, wanted) is (some(a), some(b)) { (a - b).abs() < 0.0001 } else { found == wanted }
}

// The variance is half the mean square of the differences between two plots.
fn standard_error(amounts: [F64]) -> F64? {
  if amounts.size < 2 { return none }
  squares = amounts.sum(a => amounts.sum(b => (a - b) * (a - b)))
  (squares / F64(2 * amounts.size * (amounts.size - 1)) / F64(amounts.size)).sqrt()
}

test "a drawn trial's figures are those of its used plots alone" (
  first: Sown,
  others: List<Sown>,
  units: Units,
) {
  plots = [first] + others
  harvest = drawn.trial(plots, units).harvest()
  trial_mean = average(plots.filter_map(plot => plot.by_hand(units)))
  expect is_near(varieties.trial_mean(harvest.stops).map(mean => F64(mean)), trial_mean)
  expect tally(harvest).plots() == plots.size and tally(harvest).alleys_with_grain == 1

  book = textbook.regress(drawn.points(plots, units))
  for line in lines_of(harvest) {
    own = plots.filter(plot => plot.hybrid == Hybrid.from_name(line.name))
    used = own.filter(plot => plot.event.status == "Used")
    amounts = used.filter_map(plot => plot.by_hand(units))
    held = own.count(plot => plot.event == :doubled)
    expect (line.used, line.held, line.missing) == (used.size, held, own.size - used.size - held)
    expect is_near(line.mean.map(mean => F64(mean)), average(amounts))
    adjusted = book?.adjusted(line.name)
    expect is_near(line.adjusted.map(amount => F64(amount)), adjusted)
    expect is_near(line.error, standard_error(amounts))
    expect is_near(line.moisture, average(used.map(plot => plot.mean_moisture())))
    expect (line.percent is none) == used.is_empty()
    if line.percent is some(percent) {
      expect is_near(
        trial_mean.map(mean => mean * percent / 100.0),
        if book is none { average(amounts) } else { adjusted },
      )
    }

    expect line.yields.size == amounts.size
    for index, amount in amounts { expect is_near(line.yields[index], amount) }
  }
}

test "ranks follow the grain that was weighed, to the scale's last digit" (
  first: (Small, Small),
  others: List<Small>,
  units: Units,
) {
  // B has the same weights as A, but for some grain that's moved between two plots, and perhaps
  // a thousandth more for each plot.
  (moved, extra) = (first.0, each(0, 1))
  heavier = F64(first.1) + F64(extra * (others.size + 2)) / 1000.0
  rest = others.map(weight => "{weight} 17\n").join("")
  a = "{first.0 + first.1}.000 17\n50 17\n{rest}"
  b = "{heavier.to_fixed(3)} 17\n{50 + moved} 17\n{rest}"
  plan_text = "A ".repeat(others.size + 2) + "B ".repeat(others.size + 2)
  found = lines_of(Trial { plan_text, log_text: a + b, settings: Settings { units } }.harvest())
  expect found.sorted_by(line => line.name[..]).map(line => line.rank) == [1 + extra, 1]
}

type Few = Int where 0 <= it <= 4
type Guess = pin(Few, Few) | skip(Few) | drop(Few)

test "a harvest is settled just if all is placed, in the order of the list" (
  length: Few,
  count: Few,
  guesses: List<Guess>,
) {
  var repairs = Repairs()
  for guess in guesses {
    repair: Repair = match guess {
      :pin(column, weighing) => :pin(at(column % (length + 1) + 1), weighing % (count + 1))
      :skip(column) => :skip(at(column % (length + 1) + 1))
      :drop(weighing) => :drop(weighing % (count + 1))
    }

    if repairs.clash_with(repair) is none { repairs.add(repair) }
  }

  map = "A" + each(" A", " border").repeat(length)
  harvest = strip(map, "9 20" + " / 9 20".repeat(count), made: repairs.all)
  visited = harvest.stops.filter(stop => stop.fate != :skipped)
  placed = visited.map(stop => if stop.fate is :weighed(load) { Int(load.first) } else { -1 })
  kept = List.filled_by(count + 1, line => Int(line)).filter(line => not repairs.has(:drop(line)))
  expect tally(harvest).is_settled == (placed == kept)
}

fn ranking(trial: Trial) -> List<Text> {
  figures: List<Figure> = [:name, :rank, :adjusted, :mean, :percent]
  lines_of(trial.harvest()).map(line => figures.map(figure => line.text(figure, :metric)).join("|"))
}

test "adjusted yields that are equal share a rank, though the plain means differ" {
  expect ranking(in_blocks("C1 B1 A1 C2 B2 C3 B3", "7 9 9 8 11 13 14"))
    == ["A|1|11.33|9.00|112", "B|1|11.33|11.33|112", "C|3|9.33|9.33|92"]
}

test "a variety that's adjusted to below 0 still comes before one with no yield" {
  expect ranking(in_blocks("A1 B1 B2 C2 B3", "0 2 20 1.5 2"))
    == ["B|1|8.00|8.00|125", "C|2|-10.50|1.50|-165", "A||||"]
}

test "in complete blocks, or in one, each adjusted yield is the plain mean to its last place" (
  weights: (List<(Small, Small, Small)>, (Small, Small, Small)),
  units: Units,
) {
  (blocks, is_one) = (weights.0 + [weights.1], each(false, true))
  plots = List.filled_by(blocks.size, at => if is_one { "A B A" } else { "A{at} B{at} C{at}" })
  trial = in_blocks(plots.join(" "), blocks.map(((a, b, c)) => "{a}.005 {b} {c}.01").join(" "))
  harvest = Trial { ..trial, settings: Settings { ..trial.settings, units } }.harvest()
  expect lines_of(harvest).all(line => line.adjusted == line.mean)
}
