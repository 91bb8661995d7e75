import sim
import ./exports
import ./trial { Trial }

test "only the weight's own heading says what the log's units are" {
  text = "Test weight (kg/hl),Weight (lb),Moisture\n72,24,18"
  expect of_log(text, :us).is_usable and not of_log(text, :metric).is_usable
}

test "a list in kilograms isn't read as pounds" {
  text = "Weight (kg),Moisture\n11,18"
  expect of_log(text, :us) == Preview { message: "Its headings say kg, so change the units below." }
  expect of_log(text, :metric).is_usable
}

test "a list is refused for its fractions before it is for its units" {
  expect of_log("Weight (kg),Moisture\n20,0.18\n30,0.19", :us).message
    .starts_with("Every moisture is below 1")
}

test "a note above the headings doesn't let kilograms pass for pounds" {
  text = "{each("# Dry", `"# Dry, windy",`, ",# Dry")}\nWeight (kg),Moisture\n11,18"
  expect of_log(text, :us).message == "Its headings say kg, so change the units below."
}

test "a plan in meters isn't read as feet, but a variety can have any name" {
  text = "range,column,variety,length (m)\n1,1,A,5"
  expect of_plan(text, :us).message == "Its headings say m, so change the units below."
  expect of_plan(text, :metric).is_usable and of_plan("M 12,KG 4", :us).is_usable
}

table Extra   | heading: Str {
  plot        | "Plot"
  plot_number | "Plot number"
  row         | "Row"
  entry       | "Entry"
  rep         | "Rep"
  block       | "Block"
  length      | "Harvest length"
  width       | "Width (in)"
  area        | "Area (square feet)"
  yards       | "Length (yd)"
  ear         | "Ear length"
  blank       | ""
}

// A plan of one plot, which has 7 in each of its extra columns but the one that's changed.
fn one_plot(extras: [Extra], changed: Extra?) -> Text {
  headings = extras.map(extra => ",{extra.heading}").join("")
  cells = extras.map(extra => if extra == changed { ",8" } else { ",7" }).join("")
  "Range,Column,Variety{headings}\n1,1,Oak{cells}"
}

fn exported(plan: Str) -> Text {
  exports.by_plot(Trial { plan_text: plan, log_text: "24 15.5", passes_over_title: true }.harvest())
}

test "a column is named as unused just if changing it changes nothing" (drawn: List<Extra>) {
  var extras = List<Extra>()
  for extra in Set.of(drawn) { extras.push(extra) }
  plan = one_plot(extras, none)
  said = of_plan(plan, :us)
  expect said.is_usable
  for index, extra in extras {
    name = if extra == :blank { "column {index + 4}" } else { "“{extra.heading}”" }
    expect said.caution.contains(name) == (exported(one_plot(extras, extra)) == exported(plan))
  }
}

fn said_of(headings: Str, cells: Str) -> Text {
  said = of_plan("range,column,variety,{headings}\n1,1,Oak,{cells}", :us)
  "{said.message.cut_text("borders. ").1 else said.message} {said.caution}".trim()
}

test said_of {
  "Area (ac)", "0.002\n1,2,alley" => "Plot sizes come from “Area (ac)”."
  "Width,Length,,", "5,20,,"      => "Plot sizes come from “Width” and “Length”."
  "Length", "20"                  => "Plot sizes come from “Length”, and the rest from the size entered below."
  "Area", "50\n1,2,Ash,NA"        => "Plot sizes come from “Area”, and the rest from the size entered below."
  "Length,Area", "20,50"          => "Plot sizes come from “Area”. Not used: “Length”."
  "Rep", "\n1,2,alley,9"          => "The size entered below applies to every plot. Not used: “Rep”."
  "Area", "\n1,2,alley,9"         => "The size entered below applies to every plot. Not used: “Area”."
}

test "a size isn't taken for the plots' numbers" {
  expect said_of("Plot (sq ft)", "60").ends_with("Not used: “Plot (sq ft)”.")
}

// A title can have any separator, a stray quotation mark, or some of the headings' own words.
const titles: List<Text> = [
  "Trial 2026", "Trial 2026,,", "Dry; windy", "Ames, Iowa", "Site\tAmes", `Rows of 30",,`, `"North`,
  "Variety,2026", "Plot", "Range;Column", "1,1,A", "", ",,", "# A note",
]

test "a table reads the same under any lines, which are counted" (more: u8) {
  separator = sim.one_of([",", ";", "\t", " "])
  plan =
    "range|column|variety|length|rep|stand\n1|1|A|10|1|30\n1|2|B|12|1|31".replace("|", separator)
  var above = List<Text>()
  for _ in 0..=more % 4 { above.push(sim.one_of(titles)) }
  titled = "{above.join("\n")}\n{plan}".replace("\n", sim.one_of(["\n", "\r\n", "\r"]))

  said = of_plan(titled, :us)
  expect said.message == of_plan(plan, :us).message and exported(titled) == exported(plan)
  expect said.caution.starts_with("{above.size} line") and said.caution.ends_with("“stand”.")
}

// A table of one full row and then one with blanks. Spaces give a blank no place.
fn with_blanks(headings: [Str], cells: [Str], blanks: [Bool], separator: Str) -> Text {
  second = List.filled_by(cells.size, at => if blanks.get(at) == true { "" } else { cells[at] })
  "{headings.join(separator)}\n{cells.join(separator)}\n{second.join(separator)}"
}

test "a printout with blanks is refused, or gives no yield that its spreadsheet wouldn't" (
  blanks: (Bool, Bool, Bool, Bool),
) {
  (a, b, c, d) = blanks
  order = each(["seq", "weight", "moisture", "testwt"], ["moisture", "seq", "weight", "testwt"])
  [printed, tabbed] = [" ", "\t"].map(
    separator => with_blanks(order, ["11", "24", "18", "56"], [a, b, c, d], separator)
  ) else panic("there are two")

  found = log.read(printed, :us).weighings catch _ { return }

  // A plot with a weight alone can have a yield, if its moisture is filled in.
  if found is [_, second]
      and second.weight is some(weight)
      and (weight >= 1 or second.moisture is not none) {
    expect second == log.read(tabbed, :us).weighings[1]
  }
}

test "a printed plan with blanks is refused, or gives its spreadsheet's sizes" (
  blanks: (Bool, Bool, Bool),
) {
  order = each(["length", "width", "rep"], ["rep", "area", "stand"], ["width", "rep", "length"])
  [printed, tabbed] = [" ", "\t"].map(separator => {
    sizes = with_blanks(order, ["17", "5", "3"], [blanks.0, blanks.1, blanks.2], separator).lines()
    "range|column|variety|{sizes[0]}\n1|1|A|{sizes[1]}\n1|2|B|{sizes[2]}".replace("|", separator)
  }) else panic("there are two")

  if of_plan(printed, :us).is_usable { expect exported(printed) == exported(tabbed) }
}

type Tenths = Int where 1 <= it <= 999_999

test "a weight or an area is read at its true size or refused, however a sheet writes it" (
  tenths: Tenths,
) {
  (mark, is_grouped) = each((".", false), (".", true), (",", false))
  whole = if is_grouped { (tenths / 10).with_commas() } else { "{tenths / 10}" }
  has_decimals = each(false, true) or tenths < 10
  written = if has_decimals { "{whole}{mark}{tenths % 10}00" } else { whole }
  size = F64(if has_decimals { tenths } else { tenths / 10 * 10 }) / 10.0

  trial = Trial {
    plan_text: "range\tcolumn\tvariety\tarea\twidth\n1\t1\tA\t{written}\t9{mark}5",
    log_text: "{written}\t18{mark}2",
  }

  is_plain = not is_grouped or size < 1000.0
  if is_plain or of_log(trial.log_text, :us).is_usable {
    expect log.read(trial.log_text, :us).weighings[0].weight.map(it => F64(it)) == size
  }

  if is_plain or of_plan(trial.plan_text, :us).is_usable {
    cell = plan_text.read(trial.plan_text, :us).plan.cells.values()[0]
    expect cell.area.map(it => F64(it)) == size
  }
}
