// How the page is laid out on screens of each size.
import test_tabs { BoundingBox, BrowserTab, css, open_tab }
import ./paddler { begin_checkout, open_screen, run_aground, set_off, setting_off }
import ./party { Party }
import ./samples { attempt, logbook_of, party_of }
import ./session { Seeds }

with test_tabs

fn is_within(part: BoundingBox, frame: BoundingBox) -> Bool {
  part.x >= frame.x
    and part.y >= frame.y
    and part.x + part.width <= frame.x + frame.width
    and part.y + part.height <= frame.y + frame.height
}

test "each screen fits a phone, with the map and the buttons in view together" {
  tab = open_screen(360, 740, is_touch: each(false, true))
  for next in setting_off {
    expect not tab.overflows_horizontally(css("html"))
    button = tab.bounding_box(next)
    expect tab.bounding_box(css("#map")).y >= 0.0 and button.y + button.height <= 740.0
    expect not tab.overflows_horizontally(css(".actions"))
    tab.click(next)
  }
}

test "the page's background reaches the foot of the window" {
  (width, height) = each((1280, 800), (1000, 1200), (390, 1100))
  tab = open_tab("/")
  tab.resize(width, height)
  page = tab.bounding_box(css("body"))
  expect page.y + page.height >= F64(height)
}

test "on a phone held sideways, the map and the stage are wholly in view together, on every try" {
  set_time_limit(120s)
  screen = BoundingBox { x: 0.0, y: 0.0, width: 844.0, height: 390.0 }
  tab = open_screen(844, 390, is_touch: each(false, true))
  tab.set_reduced_motion(true)
  for again in ["Try it again", "Next lake", "Next lake"] {
    for next in setting_off {
      (map, panel) = (tab.bounding_box(css("#map")), tab.bounding_box(css(".panel")))
      expect is_within(map, screen) and is_within(panel, screen) and not map.overlaps(panel)
      expect map.height > 350.0 and not tab.overflows_horizontally(css(".panel"))
      parts = tab.bounding_boxes(css(".coach button, .coach h2, .cost"))
      expect parts.size >= 9 and parts.all(part => is_within(part, panel))
      tab.click(next)
    }

    // She reads down to her progress before she goes on.
    tab.hover(css(".lesson:last-child"))
    tab.click(again)
  }
}

test "on a small screen, every try begins with the whole map in view" {
  set_time_limit(120s)
  (width, height) = each((375, 600), (667, 375), (800, 360))
  tab = open_tab("/")
  tab.set_reduced_motion(true)
  tab.resize(width, height)
  first = tab.bounding_box(css("#map"))
  expect first.y + first.height < F64(height) + 1.0
  for again in ["Try it again", "Next lake"] {
    set_off(tab)
    tab.click(again)
    shown = tab.bounding_box(css("#map"))
    expect shown.y > -1.0 and shown.y + shown.height < F64(height) + 1.0
  }
}

test "the three buttons after a miss fit a phone, upright or sideways" {
  set_time_limit(120s)
  (width, height) = each((320, 740), (360, 740), (667, 375), (844, 390), (1280, 800))
  screen = BoundingBox { x: 0.0, y: 0.0, width: F64(width), height: F64(height) }
  tab = open_screen(width, height, is_touch: each(false, true))
  tab.set_reduced_motion(true)
  set_off(tab)

  // Below 360 pixels, other cards are a little too wide, such as the one with her dots.
  for part in ["html", ".panel"] {
    expect width < 360 or not tab.overflows_horizontally(css(part))
  }

  tab.hover("Next lake")
  buttons = ["Try it again", "Carry on from here", "Next lake"].map(name => tab.bounding_box(name))
  expect buttons.all(button => is_within(button, tab.bounding_box(css(".actions"))))
  expect buttons.all(button => button.x >= 0.0 and button.x + button.width <= screen.width)
  expect buttons[1].y == buttons[0].y and (buttons[2].y == buttons[0].y or width < 360)
  for place in 1..=3 {
    expect not tab.overflows_horizontally(css(".actions button:nth-child({place})"))
  }

  tab.click("Carry on from here")
  expect is_within(tab.bounding_box(css("#map")), screen)
}

test "on a phone, the map and all three buttons are in view after the miss"
    with Seeds = paddler.known_lake {
  set_time_limit(120s)
  (width, height) = each((360, 740), (844, 390))
  tab = open_screen(width, height, is_touch: true)
  tab.set_reduced_motion(true)
  run_aground(tab)
  panel = tab.bounding_box(css(".panel"))
  foot = min(panel.y + panel.height, F64(height))
  parts = tab.bounding_boxes(css("#map, .actions button"))
  expect parts.size == 4 and parts.all(part => part.y >= 0.0 and part.y + part.height <= foot + 0.5)
}

// A full party, with names of 20 letters, on a touch screen.
fn open_full_party(width: Int, height: Int) -> BrowserTab {
  names = List.filled_by(12, n => "Wilhelmina Woodman{n + 10}")
  tab = open_screen(width, height, is_touch: true, party: party_of(names))
  tab.set_reduced_motion(true)
  tab
}

test "whose turn it is stays in view, and so do a checkout's count, map, buttons and result" {
  set_time_limit(120s)
  (width, height) = each((360, 740), (844, 390), (768, 1024), (1024, 600))
  screen = BoundingBox { x: 0.0, y: 0.0, width: F64(width), height: F64(height) }
  tab = open_full_party(width, height)
  expect is_within(tab.bounding_box("The edge is set"), screen)
  tab.hover("Begin a checkout")
  expect is_within(tab.bounding_box(css(".turn")), screen)
  begin_checkout(tab)
  for next in setting_off[..] + ["Next lake"] {
    parts = tab.bounding_boxes(css(".turn, #map, .examiner, .coach button"))
    expect parts.size >= 3 and parts.all(part => is_within(part, screen))
    expect not tab.bounding_box(css(".masthead")).overlaps(tab.bounding_box(css("#map")))
    for part in ["html", ".panel", ".turn"] { expect not tab.overflows_horizontally(css(part)) }
    tab.click(next)
  }
}

test "a full party's list fits a phone, upright or sideways" {
  set_time_limit(120s)
  (width, height) = each((360, 740), (667, 375), (844, 390), (1280, 800))
  tab = open_full_party(width, height)
  begin_checkout(tab)
  tab.click("Party")
  for part in [".party", ":has(> table)"] { expect not tab.overflows_horizontally(css(part)) }
  parts = tab.bounding_boxes(css(".party .fact, .party button, .party input"))
  expect parts.size >= 12 * 7
    and parts.all(part => part.x >= 0.0 and part.x + part.width <= F64(width))

  // No name is squeezed into more than two lines.
  expect tab.bounding_boxes(css(".who .fact")).all(name => name.height < 55.0)
}

test "the longest lake names and marks are shown whole" {
  set_time_limit(120s)
  is_checkout = each(false, true)
  (width, height) = each((1280, 800), (844, 390), (360, 740))
  var book = logbook_of(List.filled(3, attempt(70, 190, 325, 95, needle: -135)))
  for index, name in ["Whiskey Jack Lake", "Crooked Pine Lake", "Wolf Willow Lake"] {
    book.entries[index].lake = name
    book.entries[index].is_checkout = is_checkout
  }

  tab = open_screen(width, height, is_touch: each(false, true), party: Party(book))
  tab.click("Logbook")
  for row in 1..=3 {
    for column in 1..=6 {
      cell = "tbody tr:nth-child({row} of :has(span)) td:nth-child({column})"
      expect not tab.overflows_horizontally(css(cell))
    }
  }

  if width == 1280 { expect not tab.overflows_horizontally(css(":has(> table)")) }
}
