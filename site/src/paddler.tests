// Works the page as a person would, going only by what's drawn and written on it.
import json
import test_tabs { BrowserTab, becomes_true, css, open_blank_tab, wait }
import ./logbook { Logbook }
import ./party { Party }
import ./samples { clean_but, logbook_of }
import ./session { Seeds }
import ./vector { Vector }

pub data FixedSeed { seed: Int }

pub FixedSeed is Seeds {
  fn next(self) -> Int { @seed }
}

// On open water its line runs 046°, with 13° east, and the needle 70° clockwise.
pub const known_lake = FixedSeed { seed: 1_105_386 }

pub fn open_with(book: Logbook) -> BrowserTab {
  tab = open_blank_tab()
  tab.store(:local, "logbook", json.encode(book))
  tab.visit("/")
  tab
}

pub fn open_party(party: Party = samples.party_of(["Bow", "Stern"])) -> BrowserTab {
  tab = open_blank_tab()
  tab.store(:local, "party", json.encode(party))
  tab.visit("/")
  tab.set_frame_rate(10)
  tab
}

// This needs `with Seeds = known_lake`.
pub fn open_heron_lake() -> BrowserTab {
  tab = test_tabs.open_tab("/")
  tab.set_frame_rate(10)
  expect course(tab) == 46 and declination(tab) == 13 and rotation(tab, ".needle") == 70
  tab
}

// A touch screen has larger text and buttons.
pub fn open_screen(width: Int, height: Int, is_touch: Bool, party: Party? = none) -> BrowserTab {
  tab = open_blank_tab()
  if is_touch { tab.add_touch_screen() }
  tab.resize(width, height)
  if party is some(kept) { tab.store(:local, "party", json.encode(kept)) }
  tab.visit("/")
  tab
}

// A test's first lake always has an east declination, but a missed correction repeats its side.
pub fn open_lake(side: Str) -> BrowserTab {
  skipped = clean_but(correction: :skipped, declination: if side == "east" { 12 } else { -12 })
  tab = open_with(logbook_of([skipped]))
  expect tab.has_text(css(".stated"), "° {side}")
  tab
}

// The numbers in an attribute, such as the two in "translate(3 4)".
pub fn numbers(tab: BrowserTab, selector: Str, attribute: Str) -> List<F64> {
  text = tab.attribute(css(selector), attribute) else panic("{selector} has no {attribute}")
  text
    .replace("px", "")
    .replace("(", " ")
    .replace(")", " ")
    .replace(",", " ")
    .split(' ')
    .list()
    .filter_map(word => word.to_float())
}

// The middle of an element as the browser lays it out, so every transform and style counts.
pub fn seen_at(tab: BrowserTab, selector: Str) -> Vector {
  box = tab.bounding_box(css(selector))
  Vector { x: box.x + box.width / 2.0, y: box.y + box.height / 2.0 }
}

// The bearing on the screen from the compass's hub to one of its parts.
pub fn seen_bearing(tab: BrowserTab, part: Str) -> Int {
  (seen_at(tab, part) - seen_at(tab, ".needle circle")).bearing().degrees
}

pub fn position(tab: BrowserTab, selector: Str) -> Vector {
  found = numbers(tab, selector, "transform")
  Vector { x: found[0], y: found[1] }
}

pub fn rotation(tab: BrowserTab, selector: Str) -> Int {
  angle = numbers(tab, selector, "transform").last() else panic("{selector} isn't rotated")
  angle.to_int_clamped()
}

pub fn start(tab: BrowserTab) -> Vector {
  Vector { x: numbers(tab, ".pencil", "x1")[0], y: numbers(tab, ".pencil", "y1")[0] }
}

pub fn portage(tab: BrowserTab) -> Vector {
  Vector { x: numbers(tab, ".portage", "cx")[0], y: numbers(tab, ".portage", "cy")[0] }
}

pub fn landing(tab: BrowserTab) -> Vector {
  Vector { x: numbers(tab, ".landing", "cx")[0], y: numbers(tab, ".landing", "cy")[0] }
}

pub fn course(tab: BrowserTab) -> Int {
  line = portage(tab) - start(tab)
  (90 + line.y.atan2(line.x).to_degrees().round().to_int_clamped()).floor_mod(360)
}

// As the map states it, with east positive.
pub fn declination(tab: BrowserTab) -> Int {
  (size, side) = tab.texts(css(".stated"))[0].cut_text("° ")
  degrees = size.to_int() else panic("the map states its declination")
  if side == "east" { degrees } else { -degrees }
}

pub fn label(degrees: Int) -> Text { "{degrees.floor_mod(360).zero_pad(3)}°" }

fn press_for(tab: BrowserTab, degrees: Int, more: Str, less: Str) {
  short_way = (degrees + 180).floor_mod(360) - 180
  button = if short_way > 0 { more } else { less }
  for _ in 0..short_way.abs() / 10 { tab.click(button.replace("#", "10")) }
  for _ in 0..short_way.abs() % 10 { tab.click(button.replace("#", "1")) }
}

fn turn(tab: BrowserTab, degrees: Int) {
  press_for(tab, degrees, "Turn #° clockwise", "Turn #° counterclockwise")
}

// Each of these finishes its stage.
pub fn lay_edge(tab: BrowserTab, off_by: Int = 0) {
  tab.click("Put an edge on the canoe")
  turn(tab, course(tab) + off_by - rotation(tab, ".plate"))
  tab.click("The edge is set")
}

pub fn turn_ring(tab: BrowserTab, north_at: Int = 0) {
  turn(tab, north_at - rotation(tab, ".ring"))
  tab.click("The ring is set")
}

pub fn add(tab: BrowserTab, degrees: Int) { press_for(tab, degrees, "Add #°", "Subtract #°") }

pub fn watch_demonstration(tab: BrowserTab) {
  tab.click("Show me")
  wait(3s)
}

// The presses that send the canoe off with the compass as it lies.
pub const setting_off = ["The edge is set", "The ring is set", "Paddle"]

pub fn set_off(tab: BrowserTab) {
  for button in setting_off { tab.click(button) }
}

pub fn paddle(tab: BrowserTab) {
  tab.click("Paddle")
  expect becomes_true(10s, () => tab.is_visible("Next lake"))
}

// The correction is a multiple of the right one, so -1 applies it backward.
pub fn cross(tab: BrowserTab, edge: Int = 0, ring_north: Int = 0, correction: Int = 1) {
  lay_edge(tab, off_by: edge)
  turn_ring(tab, north_at: ring_north)
  add(tab, -declination(tab) * correction)
  paddle(tab)
}

pub fn verdicts(tab: BrowserTab) -> List<Text> { tab.texts(css(".marks .badge")) }

pub fn weak_stage(tab: BrowserTab) -> List<Text> {
  tab.texts(css(".stages li:has(.badge) > span:first-child"))
}

pub fn whose_turn(tab: BrowserTab) -> Text { tab.texts(css(".turn strong"))[0] }

pub fn give_turn(tab: BrowserTab, name: Str) {
  tab.click("Party")
  tab.click("Take the turn, {name}")
}

// The party has to be open.
pub fn rename(tab: BrowserTab, from: Str, to: Str) {
  tab.click("Rename {from}")
  tab.type("New name", to)
  tab.click("Rename")
}

// A line for each paddler.
pub fn read_party(tab: BrowserTab) -> List<Text> {
  tab.click("Party")
  lines = tab.texts(css(".party .fact")).chunks(4).map(cells => cells.join(" | "))
  tab.click("Close")
  lines
}

// The line at the top of her logbook, and a line for each crossing, newest first.
pub data LogbookPage { tally: Text, rows: List<Text> }

pub fn read_logbook(tab: BrowserTab) -> LogbookPage {
  tab.click("Logbook")
  tally = tab.texts(css(".tally"))[0]
  rows = tab.texts(css("tbody td span")).chunks(6).map(cells => cells.join(" | "))
  tab.click("Close")
  LogbookPage { tally, rows }
}

pub fn saved_party(tab: BrowserTab) -> Party {
  json.try_decode<Party>(tab.stored(:local, "party") else "") else panic("none was saved")
}

pub fn begin_checkout(tab: BrowserTab) {
  tab.click("Begin a checkout")
  tab.click("Begin")
}

// How many hits and misses a stage has, where the edge is row 1.
pub fn dots(tab: BrowserTab, row: Int) -> (Int, Int) {
  stage = ".stages li:nth-child({row})"
  (tab.count(css("{stage} .hit")), tab.count(css("{stage} .miss")))
}

// The party has to be open.
pub fn join(tab: BrowserTab, name: Str) {
  tab.type("New paddler’s name", name)
  tab.click("Add")
}

// This is on Heron Lake, where an edge that's 6° to the left meets an island.
pub fn run_aground(tab: BrowserTab) {
  cross(tab, edge: -6)
  expect tab.is_visible("Aground on Lynx Island") and tab.has_text(css(".outcome"), " 370 m from")
}
