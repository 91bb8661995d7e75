import test_tabs { BrowserTab, css }
import ../pages { figures, open_trial, split_log }

with test_tabs

fn choose_file(tab: BrowserTab, body: [u8]) {
  tab.add_file("saved.json", "application/json", body)
  tab.click("File")
  tab.type(css("input[type=file]"), "saved.json")
}

test "a trial comes back from its file with its repairs" {
  tab = open_trial(split_log, made: [:join(3)])
  tab.click("File")
  tab.click("Save this trial")
  tab.click("File")
  tab.click("Open the sample")
  expect tab.count(css(".tile")) == 270

  choose_file(tab, tab.downloads()[0].body)
  expect figures(tab) == "10.0 0.0 12.0 11.0 0.1 8.0 12.5 0.2 4.5"
}

test "some other file doesn't replace the open trial" {
  tab = open_trial(split_log)
  choose_file(tab, each("9,20", `{}`).bytes)
  expect tab.is_visible("That isn't a saved trial. For a combine's list, choose New trial.")
  expect tab.is_visible("Top field")
}
