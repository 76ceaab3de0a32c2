import test_tabs { BrowserTab, css, open_tab }
import ./paddler { cross, open_with }
import ./samples { clean, clean_but, logbook_of, reversed_edge, sloppy_edge, sloppy_ring }

with test_tabs

fn open_logbook(book: Logbook) -> BrowserTab {
  tab = open_with(book)
  tab.click("Logbook")
  tab
}

test "the logbook lists each crossing's marks, newest first" {
  var book =
    logbook_of([clean, clean_but(edge: -4, ring: 4), clean_but(edge: 180, correction: :backward)])
  book.entries[0].found_portage = true
  book.entries[1].found_portage = true
  book.forgotten = 8
  tab = open_logbook(book)
  expect tab.texts(css("tbody td span")).chunks(6).map(cells => cells.join(" | ")) == [
    "11 | Square Lake | Reversed, +180° | Accurate | Backward, +24° | 300 m off",
    "10 | Square Lake | Sloppy, −4° | Sloppy, +4° | Accurate | Portage",
    "9 | Square Lake | Accurate | Accurate | Accurate | Portage",
  ]
  expect tab.count(css("tbody .danger")) == 4
  expect tab.texts(css(".tally"))
    == ["Out of your last 3 crossings, 2 found the portage, and 1 had every stage right."]
}

test "a crossing goes in the logbook with the lake and the distance that she was shown" {
  tab = open_tab("/")
  cross(tab, correction: 0)
  tab.click("Logbook")
  cells = tab.texts(css("tbody td span"))
  expect cells[..5]
    == ["1", tab.texts(css(".lake-name"))[0], "Accurate", "Accurate", "Skipped, +13°"]
  expect tab.has_text(css(".outcome"), "landed {cells[5].replace("off", "from")} the portage.")
}

test "clearing the logbook asks first, and forgets the weak stage" {
  tab = open_logbook(logbook_of([reversed_edge]))
  tab.click("Clear the logbook")
  tab.click("Cancel")
  expect tab.has_text(css(".tally"), "Out of 1 crossing,") and tab.count(css(".stages .badge")) == 1
  tab.click("Clear the logbook")
  tab.click("Clear it")
  expect tab.has_text(css(".tally"), "Nothing yet.") and tab.is_disabled("Clear the logbook")
  tab.click("Close")
  expect tab.count(css(".stages .badge")) == 0
}

test "a crossing only counts as having every stage right if no stage was missed" {
  missed = [sloppy_edge, sloppy_ring, clean_but(correction: :skipped)]
  expect tally(logbook_of(missed + [clean]))
    == "Out of 4 crossings, 0 found the portage, and 1 had every stage right."
}
