// A finger or a mouse is seldom quite still, so a press that slips a little isn't a drag.
import random
import test_tabs
import ../reader { Pointer, Section, finale, first_screen, on_a_phone }
import ../rules/club

with test_tabs

fn runoff_for(pointer: Pointer) -> Section {
  page = if pointer == :finger { on_a_phone("all", "/", 390) } else { finale("/") }
  page.show(:runoff)
  page
}

test "a tap or a click that slips selects Leila, and leaves her where she is" {
  set_time_limit(120s)
  pointer = each(Pointer.finger, Pointer.mouse)
  page = runoff_for(pointer)
  page.set_editing(true)
  slips: List<F64> = if pointer == :finger { [2.0, 7.0] } else { [3.0] }
  for slip in slips {
    page.select("Farid")
    page.press_along(pointer, page.handle_of("Leila"), [(slip, 0.0)])
    expect page.attribute(".handle.selected", "aria-label") == "Move Leila"
    expect page.caption().contains("If Leila stayed home, Ben would still win.")
    expect page.texts(".figures")[0] == "Round 1 Ada 13 Ben 10 Cleo 4 Dev 11 Esme 7"
    expect not page.copy_link().contains("club")
  }
}

test "a drag can come back, and end one pace from its start" {
  set_time_limit(120s)
  page = runoff_for(:finger)
  page.set_editing(true)
  pace = page.tab.bounding_box(page.find(".sheet")).width / 100.0
  page.press_along(:finger, page.handle_of("Leila"), [(30.0, 0.0), (pace, 0.0)])
  expect page.members_at(40, 19) == 1
  rounds = page.texts(".figures")
  expect rounds[0] == "Round 1 Ada 14 Ben 10 Cleo 4 Dev 10 Esme 7"
  expect rounds.last() == "Round 4 Ada 28 Ben 17"
}

test "a tap that slips leaves a candidate where they are, and a key still moves them one pace" {
  set_time_limit(120s)
  page = on_a_phone("head_to_head", "/", 390)
  page.click(".skip")
  page.press_along(:finger, page.find(".token.ada"), [(0.0, -2.0)])
  expect page.place_of("ada") == (38.0, 53.0) and page.texts("h3") == ["Ben is president"]
  expect page.texts(".total") == ["2 wins", "3 wins", "0 wins", "1 win"]
  page.tab.press_in(page.find(".token.ada"), "up")
  expect page.place_of("ada") == (38.0, 52.0)
  expect page.texts(".total") == ["3 wins", "2 wins", "0 wins", "1 win"]
}

// Where something on the map stands, in paces.
fn spot_of(page: Section, target: Str) -> (F64, F64) {
  (map, box) = (page.tab.bounding_box(page.find(".sheet")), page.tab.bounding_box(target))
  pace = map.width / 100.0
  (
    ((box.x + box.width / 2.0 - map.x) / pace).round(),
    ((box.y + box.height / 2.0 - map.y) / pace).round(),
  )
}

// Every word and figure but the caption, where everyone stands, and the last map's link.
fn standing_and_counted(page: Section) -> List<Text> {
  pieces = page.tab.bounding_boxes(page.find(":is(.token, .member)"))
  map = page.tab.bounding_box(page.find(".sheet"))
  page.texts(":is(.findings, .outcome, .token)")
    + pieces.map(it => "{(it.x - map.x).to_fixed(0)} {(it.y - map.y).to_fixed(0)}")
    + if page.id == "all" { [page.copy_link()] } else { [] }
}

fn in_any_direction(edit dice: random.Rng, pixels: F64) -> (F64, F64) {
  radians = dice.float() * 6.283
  (pixels * radians.cos(), pixels * radians.sin())
}

// A press that wanders as far as a tap may, and then one that goes just farther and comes back.
fn check_presses(page: Section, pointer: Pointer, target: Str, edit dice: random.Rng) {
  limit = if pointer == :mouse { 4.0 } else { 8.0 }
  before = standing_and_counted(page)
  var wandering = List<(F64, F64)>()
  for _ in 0..3 { wandering.push(in_any_direction(edit dice, limit - 0.2)) }
  page.press_along(pointer, target, wandering)
  expect standing_and_counted(page) == before

  (x, y) = spot_of(page, target)
  (across, down) = [(1.0, 0.0), (-1.0, 0.0), (0.0, 1.0), (0.0, -1.0)][dice.below(4)]
  pace = page.tab.bounding_box(page.find(".sheet")).width / 100.0
  beyond = in_any_direction(edit dice, limit + 0.2)
  page.press_along(pointer, target, [beyond, (0.0, 0.0), (across * pace, down * pace)])
  expect spot_of(page, target) == (x + across, y + down)
}

test "on every map, a press moves someone just if it goes over 8 pixels, or 4 with a mouse" {
  set_time_limit(240s)
  pointer = each(Pointer.finger, Pointer.mouse)
  var dice = random.new(8)

  // A pace is under 4 pixels here, so a slip that was taken for a drag would show.
  top = if pointer == :finger { on_a_phone("top", "/", 390) } else { first_screen() }
  top.tab.resize(390, 800)
  for page in top.every_map() {
    name = ["ada", "ben", "cleo"][dice.below(3)]
    check_presses(page, pointer, page.find(".token.{name}"), edit dice)
  }

  page = top.other("all")
  page.set_editing(true)
  for _ in 0..3 {
    name = club.usual_members[dice.below(club.size)].name
    page.select(name)
    check_presses(page, pointer, page.handle_of(name), edit dice)
  }
}
