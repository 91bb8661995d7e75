import test_tabs { BrowserTab, css, open_tab }
import ../pages {
  clean_log, figures, lay_trial, names, open_trial, ranking, short_log, split_log, tile,
}
import ../rules/fixtures { at }
import ../rules/plan { Spot }

with test_tabs

test "a split weighing is explained, shown and joined" {
  tab = open_trial(split_log)
  expect tab.texts(css(".worklist li p")) == [
    "Between the start and the end: 10 weighings for 9 stops.",
    "#3 (6.5 kg) and #4 (5.5 kg) look like one plot, weighed in two parts.",
  ]
  expect tab.has_text(css(".worklist h3"), "1 weighing too many")
  tab.click("Show")
  expect names(tab, ".tile[aria-selected=true]") == "201"
  tab.click("Join them")
  expect figures(tab) == "10.0 0.0 12.0 11.0 0.1 8.0 12.5 0.2 4.5"
  expect tab.is_visible("The counts agree")
}

const poor_repeat = "24.1,18.0 / 17.3,21.4 / 17.3,21.4 / 25.2,17.1 / 26.0,19.5"

test "a poor plot's repeat is dropped, and doesn't double its yield" {
  set_time_limit(120s)
  tab = lay_trial("A,B,C,D", poor_repeat)
  expect tab.is_visible("#3 repeats #2 exactly, in weight and moisture.")
  expect tab.texts(css(".worklist li button")) == ["Drop the repeat", "Show"]
  tab.click("Drop the repeat")
  expect ranking(tab) == ["D 1 220.2", "C 2 219.8", "A 3 207.9", "B 4 143.1"]
}

test "equal weights with different moistures are still offered as a join" {
  tab = lay_trial("A,B,C,D", poor_repeat.replace("21.4 / 25.2", "21.6 / 25.2"))
  expect tab.texts(css(".worklist li button")) == ["Join them", "Show"]
}

test "two equal halves can be joined by hand" {
  tab = lay_trial("A,B,C,D", poor_repeat)
  tab.click("Show")
  tab.click("Join #3")
  expect figures(tab) == "24.1 34.6 25.2 26.0"
}

// One range of plots from A on, with these lengths in feet, and grain at 15.5%.
fn lay_lengths(lengths: Str, weights: Str) -> BrowserTab {
  var plan = "range,column,variety,length"
  for index, length in lengths.words().list() {
    plan.add(" / 1,{index + 1},{"ABCDEFG"[index..index + 1]},{length}")
  }

  lay_trial(plan, weights.words().list().map(weight => "{weight} 15.5").join(" / "))
}

test "one long plot isn't taken for two" {
  tab = lay_lengths("17.5 35 17.5 17.5 17.5", "24 48 30 20")
  expect tab.count(css(".tile.look-held")) == 5
    and tab.texts(css(".worklist li button")) == ["Show"]
}

test "a weighing that's heavy enough for a long plot and the next is taken for both" {
  tab = lay_lengths("17.5 35 17.5 17.5 17.5", "24 74 25 23")
  expect tab.is_visible("#2 (74 lb) is heavy enough to be plot R1C2 and plot R1C3 together.")
  expect tab.is_visible("Leave both out")
}

test "two short plots aren't taken for one" {
  tab = lay_lengths("17.5 8.75 8.75 17.5 17.5 17.5 17.5", "24 12 13 25 14 12 26 25")
  expect tab.is_visible("#5 (14 lb) and #6 (12 lb) look like one plot, weighed in two parts.")
  tab.click("Join them")
  tab.click("Yield")
  expect figures(tab) == "213.4 213.4 231.1 222.2 231.1 231.1 222.2"
}

test "pinning the alleys round a skip holds back only the plots between them" {
  tab = open_trial(short_log)
  tab.click("Pin the alleys round it")
  expect names(tab, ".look-held") == "201 202"
  expect tab.has_text(css(".worklist h3"), "1 weighing too few")
  expect tab.is_visible("Between alley R2C1 and alley R2C2: 1 weighing for 2 stops.")
}

test "pinning the alley beside a skip releases the plots after it" {
  tab = lay_trial("A,B,alley,C,D", "20 15.5 / 0 0 / 24 15.5 / 26 15.5")
  expect tab.has_text(css(".worklist"), "Look at the 2 stops from plot R1C1 to plot R1C2.")
  tab.click("Pin the alley beside it")
  tab.click("Yield")
  expect tab.is_visible("2 of 4 plots have yields · 2 held back")
  expect figures(tab) == "– – – 213.4 231.1"
}

test "pins catch a wrong corner" {
  tab = open_trial(clean_log, made: [:pin(at(1), 0), :pin(at(3), 6)])
  expect tab.is_visible("The counts agree")
  tab.type("Starting corner", "Bottom right")
  expect tab.texts(css(".worklist h3")) == ["Pins out of order"]
  expect names(tab, ".look-crop") == "103 101"
}

test "grain in an alley is raised even when the counts agree" {
  tab = open_trial("10 20 / 10 20 / 0 / 12 20 / 0.1 / 8 30 / 12.5 20 / 0.2 / 4.5 20")
  expect tab.has_text(css(".worklist h3"), "Grain in an alley") and tab.is_visible("Still counted")
}

test "counts that agree don't hide an empty plot, or an alley that's pinned to grain" {
  log = clean_log.replace("10 20 / 0 / ", "0 / 10 20 / ")
  tab = open_trial(log, made: [:pin(Spot { range: 2, column: 1 }, 1)])
  expect tab.is_visible("An alley is pinned to a weighing that has grain. Check that pin.")
  expect tab.is_visible("1 plot weighs nothing, and won't be averaged.")
}

test "the sample can be settled from its advice and the driver's note" {
  tab = open_tab("/")
  tab.click("Join them")
  tab.click("Drop the repeat")
  expect tab.is_visible("Drove round plot 132: standing water.")
  tab.click(tile("132"))
  tab.click("Skip")
  expect tab.is_visible("The counts agree") and tab.count(css(".tile.look-crop")) == 191
  tab.click("See the yields")
  expect tab.is_visible("Export varieties")
}

test "with no alleys, only pins can confirm the order" {
  tab = open_trial("10 20 / 12 20", plan: "Oak Ash")
  expect tab.texts(css(".inspector h2")) == ["Only pins can confirm the order"]
  expect tab.has_text(css(".worklist"), "With no alleys, only pins can confirm the order.")
  expect tab.has_text(css(".tape"), "With no alleys, only pins can confirm the order.")
}
