import json
import random
import test_tabs { BrowserTab, css, open_tab }
import ../pages { figures, north, open_saved, open_trial, split_log, tile }
import ../rules/fixtures { at }

with test_tabs

fn choose_file(tab: BrowserTab, body: [u8]) {
  tab.add_file("saved.json", "application/json", body)
  tab.click("File")
  tab.type(css("input[type=file]"), "saved.json")
}

test "a trial comes back from its file with its repairs" {
  tab = open_trial(split_log, made: [:join(3)])
  tab.click("File")
  tab.click("Save this trial")
  tab.click("File")
  tab.click("Open the sample")
  expect tab.count(css(".tile")) == 270

  choose_file(tab, tab.downloads()[0].body)
  expect figures(tab) == "10.0 0.0 12.0 11.0 0.1 8.0 12.5 0.2 4.5"
}

test "some other file doesn't replace the open trial" {
  tab = open_trial(split_log)
  choose_file(tab, each("9,20", `{}`).bytes)
  expect tab.is_visible("That isn't a saved trial. For a combine's list, choose New trial.")
  expect tab.is_visible("Top field") and question(tab) == ""
}

fn pinned_north() -> Trial {
  north("A,B,C", [12, 13, 24, 26], made: [:pin(at(1), 0), :pin(at(2), 2)])
}

fn open_sample(tab: BrowserTab) {
  tab.click("File")
  tab.click("Open the sample")
}

fn fill_in_new_trial(tab: BrowserTab, name: Str) {
  tab.click("New trial")
  tab.type("Trial's name", name)
  tab.type("Combine's list", "30 20")
  tab.type("Field plan", "Oak")
}

fn question(tab: BrowserTab) -> Text { tab.texts(css(".unsaved h2")).join("") }

fn kept(tab: BrowserTab) -> Trial? { Trial.from_file(try tab.stored(:unsent, "trial")) }

test "a new trial asks before it replaces one that was never saved to a file" {
  set_time_limit(120s)
  tab = open_saved(pinned_north())
  fill_in_new_trial(tab, "South")
  tab.type("Plot length (ft)", "20")
  tab.click("Lay it on the field")
  expect question(tab) == "Save “North” first?"

  if each(true, false) {
    tab.click(css(".unsaved button", text: "Cancel"))
  } else {
    tab.press("escape")
  }

  expect question(tab) == "" and kept(tab) == pinned_north() and tab.downloads().is_empty()
  fields = ["Trial's name", "Combine's list", "Field plan", "Plot length (ft)"]
  expect fields.map(field => tab.value(field)) == ["South", "30 20", "Oak", "20"]

  tab.click("Lay it on the field")
  tab.click("Save and go on")
  [file] = tab.downloads() else panic("one file was saved")
  expect file.name == "North trial.json" and Trial.from_file(file.text()) == pinned_north()
  expect figures(tab) == "30.0" and tab.count(css(".data-form")) == 0

  choose_file(tab, file.body)
  expect question(tab) == "Save “South” first?"
}

test "the untouched sample and a trial that's as in its file are replaced with no question" {
  set_time_limit(120s)
  (tab, file) = (open_tab("/"), json.encode(pinned_north()))
  choose_file(tab, file.bytes)
  expect question(tab) == "" and figures(tab) == "12.0 24.0 26.0"
  open_sample(tab)
  expect question(tab) == "" and tab.count(css(".tile")) == 270

  choose_file(tab, file.bytes)
  tab.click(tile("R1C3"))
  tab.click("Skip")
  open_sample(tab)
  expect question(tab) == "Save “North” first?"
  tab.click("Go on without saving")
  expect tab.count(css(".tile")) == 270 and tab.downloads().is_empty()
  tab.click("Undo")
  expect figures(tab) == "12.0 24.0 skip"
}

type Source = form | file | sample

table Reply | label: Str {
  save      | "Save and go on"
  discard   | "Go on without saving"
  cancel    | "Cancel"
}

type Step = turn | rename | save | undo | reload | replace(Source, Reply)

// Takes the steps from a trial that's in no file. The trials are told apart by the step that opened
// them, and `in_files` has what each was when it was last saved to a file or opened from one.
fn expect_no_work_lost(steps: [Step]) {
  tab = open_saved(pinned_north())
  var open = -1, undone_to = List<Int>(), in_files = Map<Int, Trial>()
  for index, step in steps {
    (before, was_open) = (kept(tab) else panic("the browser keeps a trial"), copy open)
    match step {
      :turn => tab.type(
        "Starting corner",
        if before.driving.corner.is_top { "Bottom left" } else { "Top left" },
      )
      :rename => {
        tab.click("Edit data")
        tab.type("Trial's name", "Renamed {index}")
        tab.click("Lay it on the field")
      }
      :save => {
        tab.click("File")
        tab.click("Save this trial")
        in_files[open] = before
      }
      :undo => {
        open = undone_to.pop() else continue
        tab.click("Undo")
      }
      :reload => {
        tab.reload()
        undone_to.clear()
        in_files.clear()
      }
      :replace(source, reply) => {
        // The file is another version of North, so that its name doesn't tell it apart.
        other = north("A,B,C", [12, 13, 24 + index])
        match source {
          :form => fill_in_new_trial(tab, "New {index}")
          :file => choose_file(tab, json.encode(other).bytes)
          :sample => open_sample(tab)
        }

        if source == :form { tab.click("Lay it on the field") }
        is_unsaved = before != sample.trial() and in_files.get(open) != before
        expect question(tab) == if is_unsaved { "Save “{before.name}” first?" } else { "" }
        if is_unsaved {
          expect kept(tab) == before
          saved_count = tab.downloads().size
          tab.click(css(".unsaved button", text: reply.label))
          saved = tab.downloads()[saved_count..].map(file => Trial.from_file(file.text()))
          expect saved == if reply == :save { [before] } else { [] }
          if reply == :save { in_files[open] = before }
        }

        if is_unsaved and reply == :cancel {
          expect kept(tab) == before
          if source == :form {
            tab.click("Cancel")
            tab.click("Discard")
          }
        } else {
          expect match source {
            :form => kept(tab)?.name == "New {index}"
            :file => kept(tab) == other
            :sample => kept(tab) == sample.trial()
          }

          open = index
          if source == :file { in_files[open] = other }
        }
      }
    }

    expect question(tab) == ""
    if step != :undo and kept(tab) != before { undone_to.push(was_open) }
  }
}

// Opening a page takes seconds, so this draws a few long sessions in place of 200 short ones.
test "whatever came before, another trial asks just if the open one has unsaved work" {
  set_time_limit(120s)
  var rng = random.new(each(0..12))
  plain: List<Step> = [:turn, :rename, :save, :save, :undo, :undo, :reload]
  var steps = List<Step>()
  for _ in 0..6 {
    for _ in 0..rng.below(4) { steps.push(plain[rng.below(plain.size)]) }
    steps.push(:replace(Source.all[rng.below(3)], Reply.all[rng.below(3)]))
  }

  expect_no_work_lost(steps)
}

const histories: List<List<Step>> = [
  [:save], [:save, :turn], [:save, :rename], [:save, :turn, :undo], [:save, :turn, :save, :undo],
  [:replace(:file, :save), :undo], [:replace(:file, :discard), :undo], [:replace(:file, :cancel)],
  [:replace(:sample, :discard), :turn], [:replace(:sample, :discard), :reload],
]

test "Undo, a reload and a question that was cancelled don't confuse what's saved" {
  set_time_limit(120s)
  expect_no_work_lost(histories[each(0..histories.size)] + [:replace(:file, :discard)])
}

test "the question is about the trial that's open when she answers, whatever another tab does" {
  set_time_limit(120s)
  (tab, other) = (open_saved(pinned_north()), open_tab("/"))
  tab.click("File")
  tab.click("Save this trial")
  other.type("Starting corner", "Top left")
  open_sample(tab)
  expect question(tab) == "Save “North” first?"

  other.click("Edit data")
  other.type("Trial's name", "")
  other.click("Lay it on the field")
  theirs = kept(other)
  expect question(tab) == "Save your unnamed trial first?"
  tab.click("Save and go on")
  expect Trial.from_file(tab.downloads()[1].text()) == theirs and kept(tab) == sample.trial()
}
