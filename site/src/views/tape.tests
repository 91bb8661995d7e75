import test_tabs { css }
import ../pages { names, open_trial, short_log }

with test_tabs

test "the bars follow the weights, with a mark where the route has an alley" {
  tab = open_trial(short_log)
  for index, height in ["80", "0", "96", "1", "64", "100", "2", "36"] {
    bar = ".tape g:nth-child({index + 1})"
    expect tab.attribute(css("{bar} .bar"), "height") == height
    expect tab.count(css("{bar} .alley-mark")) == (if index is 1 | 4 | 7 { 1 } else { 0 })
  }

  tab.click(css(".tape g:nth-child(3)"))
  expect names(tab, ".tile[aria-selected=true]") == "201"
}
