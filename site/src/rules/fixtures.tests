// Small harvests for the rules' tests.
import ./grain { Settings }
import ./harvest { Harvest }
import ./log
import ./plan { Spot }
import ./plan_text
import ./repairs { Repair, Repairs }
import ./route { Driving }

// With these, a plot at 20% moisture yields as many t/ha as it weighs in kg.
pub const even_settings = Settings { units: :metric, length: 5, width: 2, standard_moisture: 20 }

pub fn at(column: Int) -> Spot { Spot { range: 1, column } }

pub fn repairs_of(made: [Repair]) -> Repairs {
  var repairs = Repairs()
  for repair in made { repairs.add(repair) }
  repairs
}

// A field of one range, driven from the left. The log's lines are parted by "|".
pub fn strip(map: Str, lines: Str, made: [Repair] = []) -> Harvest {
  weighings = log.read(lines.replace("|", "\n")).weighings
  Harvest(plan_text.read(map, :metric).plan, weighings, Driving {}, repairs_of(made), even_settings)
}
