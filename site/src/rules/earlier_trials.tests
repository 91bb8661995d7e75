import json
import sim
import ./earlier_files { first_version }
import ./fixtures { at }
import ./harvest { Harvest }
import ./plan { Spot }
import ./repairs { Repair }

fn harvest_of_first_version(plan: Str, list: Str, repair: Repair) -> Harvest {
  file = earlier_files.filled_in(first_version, plan, list, json.encode(repair))
  (Trial.from_file(file) else panic("it opened before")).harvest()
}

// Opens a trial in feet, whose plan the form once let through, and gives its one plot's area.
fn saved_area(headings: Str, cells: Str) -> Text {
  var saved = Trial {
    plan_text: "range,column,variety,{headings}\n1,1,Oak,{cells}",
    log_text: "24 15.5",
  }

  saved.repairs.add(:pin(at(1), 0))
  expect plan_text.read(saved.plan_text, :us) fails _

  opened = (Trial.from_file(json.encode(saved)) else return "not opened").harvest()
  expect opened.repairs == saved.repairs
  opened.settings.area_of(opened.stops[0].cell).to_fixed(2)
}

test "a saved trial's meters are converted, and never taken for feet" {
  expect saved_area("Length (meters)", "3.048") == "50.00"
  expect saved_area("Length (ft),Width (m)", "20,3.048") == "200.00"
  expect saved_area("Area (ha)", "0.001") == "107.64"
}

test "a saved trial keeps the size that it had, where its plan gives two or a bad one" {
  expect saved_area("Harvest length,Plot length,Length", "8,9,10") == "50.00"
  expect saved_area("Harvest length,Length (in)", "8,9") == "87.50"
  expect saved_area("Harvest length", each("short", "0")) == "87.50"
}

test "a saved plan keeps its blocks, though its sizes would be refused" {
  text = "range,column,variety,rep,length\n1,1,A,1,short\n1,2,A,2,9"
  expect plan_text.read(text, :us) fails _
  expect read_plan(Trial { plan_text: text }).cells.values().map(cell => cell.block) == ["1", "2"]
}

test "a pin that was saved earlier keeps its grain, wherever the list has notes in cells" (
  are_notes: List<Bool>,
) {
  var list = "time,weight,moisture,notes"
  for is_note in are_notes {
    list.add(
      if is_note { sim.one_of(["\n\"# Wet, lodged\",,,", "\n,,,# Wet"]) } else { "\n9:00,20,18," }
    )
  }

  // Each of those lines was counted as a weighing.
  pin = Repair.pin(at(1), are_notes.size)
  opened = harvest_of_first_version("A", "{list}\n9:01,25,18,\n9:02,30,18,", pin)
  expect opened.repairs.all == [pin] and opened.stops[0].grain?.weight == 25
}

test "a pin that was saved earlier keeps its plot, whichever heading was taken for another" {
  (mistaken, ending) = (each(0..3), each(" (ft)", " No", " ID", " (')"))
  plain: List<Text> = ["Range", "Row", "Variety"]

  // The first of two such headings was used, so the second's cells had no say.
  plan = "{plain[mistaken]}{ending},{plain.join(",")}\n2,1,1,A\n1,2,2,B"
  (spot, variety) = [
    (Spot { range: 2, column: 1 }, "A"),
    (Spot { range: 1, column: 2 }, "A"),
    (Spot { range: 1, column: 1 }, "2"),
  ][mistaken]
  opened = harvest_of_first_version(plan, "20 18\n30 18", :pin(spot, 1))
  stop = opened.stop_at(spot) else panic("the pin's plot is there")
  expect stop.cell.variety == variety and stop.grain?.weight == 30
}
