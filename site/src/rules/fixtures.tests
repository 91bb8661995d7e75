// Small harvests for the rules' tests.
import ./grain { Settings }
import ./harvest { Harvest }
import ./log
import ./plan { Spot }
import ./plan_text
import ./repairs { Repair, Repairs }
import ./route { Driving }
import ./trial { Trial }

// With these, a plot at 20% moisture yields as many t/ha as it weighs in kg.
pub const even_settings = Settings { units: :metric, length: 5, width: 2, standard_moisture: 20 }

// A test writes a paste on one line, with " / " between its lines.
pub fn pasted(lines: Str) -> Text { lines.replace(" / ", "\n") }

pub fn at(column: Int) -> Spot { Spot { range: 1, column } }

pub fn repairs_of(made: [Repair]) -> Repairs {
  var repairs = Repairs()
  for repair in made { repairs.add(repair) }
  repairs
}

// A field of one range, driven from the left.
pub fn strip(map: Str, lines: Str, made: [Repair] = []) -> Harvest {
  plan = plan_text.read(pasted(map), :metric).plan
  Harvest(
    plan,
    log.read(pasted(lines), :metric).weighings,
    Driving {},
    repairs_of(made),
    even_settings,
  )
}

// A table of one range. Each plot is a variety's letter and then its block, as in "A1 B1 A2".
pub fn plan_in_blocks(plots: Str) -> Text {
  var text = "range,column,variety,Rep"
  for index, plot in plots.words().list() {
    cells = if plot is "alley" | "border" { "{plot}," } else { "{plot[..1]},{plot[1..]}" }
    text.add("\n1,{index + 1},{cells}")
  }

  text
}

// A trial of such plots, each of which yields as many t/ha as it weighs in kg.
pub fn in_blocks(plots: Str, weights: Str, made: [Repair] = []) -> Trial {
  Trial {
    name: "Blocks",
    plan_text: plan_in_blocks(plots),
    log_text: weights.words().list().map(weight => "{weight} 15.5").join("\n"),
    settings: Settings { units: :metric, length: 10, width: 1 },
    repairs: repairs_of(made),
  }
}

pub const three_by_three = "A1 B1 C1 A2 B2 C2 A3 B3 C3"
pub const nine_weights = "10.6 10 8 11.2 11 9.6 14.5 13.5 12.4"

// Block 3 has a weighing too many, so it's held back, and the pin before it is doubtful.
pub fn with_block_held(plots: Str = three_by_three) -> Trial {
  in_blocks(plots, "{nine_weights} 12", made: [:pin(at(6), 5)])
}

// A trial whose missing moistures are filled in.
pub fn filling(cells: Str, lines: Str, made: [Repair] = []) -> Trial {
  Trial { ..in_blocks(cells, "", made: made), log_text: pasted(lines), fills_moistures: true }
}

// A's third plot is light, and has no moisture.
pub fn with_light_plot(made: [Repair] = []) -> Trial {
  filling("A1 B1 A2 B2 A3 B3", "12 20 / 11 18 / 13 22 / 12 19 / 7 NA / 10 17", made: made)
}
