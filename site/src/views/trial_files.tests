import json
import test_tabs { BrowserTab, css, open_tab }
import ../pages { figures, north, open_saved, open_trial, split_log, tile }
import ../rules/fixtures { at }

with test_tabs

fn choose_file(tab: BrowserTab, body: [u8]) {
  tab.add_file("saved.json", "application/json", body)
  tab.click("File")
  tab.type(css("input[type=file]"), "saved.json")
}

test "a trial comes back from its file with its repairs" {
  tab = open_trial(split_log, made: [:join(3)])
  tab.click("File")
  tab.click("Save this trial")
  tab.click("File")
  tab.click("Open the sample")
  expect tab.count(css(".tile")) == 270

  choose_file(tab, tab.downloads()[0].body)
  expect figures(tab) == "10.0 0.0 12.0 11.0 0.1 8.0 12.5 0.2 4.5"
}

test "some other file doesn't replace the open trial" {
  tab = open_trial(split_log)
  choose_file(tab, each("9,20", `{}`).bytes)
  expect tab.is_visible("That isn't a saved trial. For a combine's list, choose New trial.")
  expect tab.is_visible("Top field") and question(tab) == ""
}

fn pinned_north() -> Trial {
  north("A,B,C", [12, 13, 24, 26], made: [:pin(at(1), 0), :pin(at(2), 2)])
}

fn open_sample(tab: BrowserTab) {
  tab.click("File")
  tab.click("Open the sample")
}

fn fill_in_new_trial(tab: BrowserTab, name: Str) {
  tab.click("New trial")
  tab.type("Trial's name", name)
  tab.type("Combine's list", "30 20")
  tab.type("Field plan", "Oak")
}

fn question(tab: BrowserTab) -> Text { tab.texts(css(".unsaved h2")).join("") }

fn kept(tab: BrowserTab) -> Trial? { Trial.from_file(try tab.stored(:unsent, "trial")) }

test "a new trial asks before it replaces one that was never saved to a file" {
  set_time_limit(120s)
  tab = open_saved(pinned_north())
  fill_in_new_trial(tab, "South")
  tab.type("Plot length (ft)", "20")
  tab.click("Lay it on the field")
  expect question(tab) == "Save “North” first?"

  if each(true, false) {
    tab.click(css(".unsaved button", text: "Cancel"))
  } else {
    tab.press("escape")
  }

  expect question(tab) == "" and kept(tab) == pinned_north() and tab.downloads().is_empty()
  fields = ["Trial's name", "Combine's list", "Field plan", "Plot length (ft)"]
  expect fields.map(field => tab.value(field)) == ["South", "30 20", "Oak", "20"]

  tab.click("Lay it on the field")
  tab.click("Save and go on")
  [file] = tab.downloads() else panic("one file was saved")
  expect file.name == "North trial.json" and Trial.from_file(file.text()) == pinned_north()
  expect figures(tab) == "30.0" and tab.count(css(".data-form")) == 0

  choose_file(tab, file.body)
  expect question(tab) == "Save “South” first?"
}

test "the untouched sample and a trial that's as in its file are replaced with no question" {
  set_time_limit(120s)
  (tab, file) = (open_tab("/"), json.encode(pinned_north()))
  choose_file(tab, file.bytes)
  expect question(tab) == "" and figures(tab) == "12.0 24.0 26.0"
  open_sample(tab)
  expect question(tab) == "" and tab.count(css(".tile")) == 270

  choose_file(tab, file.bytes)
  tab.click(tile("R1C3"))
  tab.click("Skip")
  open_sample(tab)
  expect question(tab) == "Save “North” first?"
  tab.click("Go on without saving")
  expect tab.count(css(".tile")) == 270 and tab.downloads().is_empty()
  tab.click("Undo")
  expect figures(tab) == "12.0 24.0 skip"
}
