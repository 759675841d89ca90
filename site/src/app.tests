import test_tabs { css }
import ./reader { first_screen, section }

with test_tabs

test "a candidate follows the pointer until it's let go, and stays on the map" {
  page = first_screen()
  page.drag("ada", 50, 20)
  page.point_at(5, 5)
  expect page.place_of("ada") == (50.0, 20.0)
  page.drag("ada", -4, 30)
  expect page.place_of("ada") == (0.0, 30.0)
}

test "the arrow keys move a candidate one pace, or five with Shift" {
  page = first_screen()
  page.tab.press_in(page.find(".token.ben"), "left")
  page.tab.press("shift+up")
  expect page.place_of("ben") == (62.0, 57.0)
}

test "Alt and Left, the browser's Back, doesn't move a candidate" {
  page = first_screen()
  page.tab.press_in(page.find(".token.ben"), "alt+left")
  expect page.place_of("ben") == (63.0, 62.0)
}

test "every arrow with Alt, Ctrl or Meta is left to the browser" {
  page = first_screen()
  for held in ["alt", "ctrl", "meta"] {
    for arrow in ["left", "right", "up", "down", "shift+up"] {
      page.tab.press_in(page.find(".token.ben"), "{held}+{arrow}")
      expect page.place_of("ben") == (63.0, 62.0)
    }
  }
}

test "Escape puts back a candidate who's being dragged" {
  page = first_screen()
  page.pick_up("ada")
  page.point_at(50, 20)
  page.tab.press("escape")
  page.point_at(55, 20)
  page.tab.pointer_up()
  expect page.place_of("ada") == (32.0, 19.0)
}

test "a second finger doesn't disturb a drag, and an interrupted drag is undone" {
  page = first_screen()
  map = page.find(".sheet > svg")
  middle = page.tab.bounding_box(page.find(".token.ada")).width / 2.0
  page.tab.finger_down(page.find(".token.ada"), middle, middle)
  page.tab.finger_down(page.find(".token.ben"), middle, middle, finger: 2)
  page.tab.finger_move(map, 90.0, 70.0, finger: 2)
  page.tab.finger_up(finger: 2)
  page.tab.finger_move(map, 40.0, 44.0)
  expect page.place_of("ada") == (40.0, 44.0) and page.place_of("ben") == (63.0, 62.0)
  page.tab.cancel_touch()
  expect page.place_of("ada") == (32.0, 19.0)
}

test "each dot has the color of the nearest candidate" {
  page = first_screen()
  expect ["ada", "ben", "cleo"].map(name => page.count(".whole.{name}")) == [17, 13, 15]
}

test "a territory ends halfway to the next candidate" {
  page = first_screen()
  page.drag("ada", 20, 40)
  page.drag("ben", 50, 40)
  page.drag("cleo", 90, 40)
  expect page.attribute(".territory.ben", "points") == "35.0,0.0 70.0,0.0 70.0,80.0 35.0,80.0"
  page.drag("ben", 20, 40)
  expect page.attribute(".territory.ben", "points") == "" and page.count(".whole.ben") == 0
}

test "pointing at a member shows their ballot" {
  page = first_screen()
  page.point_at(12, 19)
  expect page.caption() == "Farid’s ranking, in paces: Ada 20.00, Ben 66.71, Cleo 70.21."
  expect page.count(".sightline") == 3
  ends = ["x1", "y1", "x2", "y2"].map(name => page.attribute(".sightline.cleo", name))
  expect ends == ["12", "19", "75", "50"]
  page.point_at(5, 5)
  expect page.count(".sightline") == 0
}

test "the keyboard can read a member's ballot too" {
  page = first_screen()
  page.tab.press_in(page.find(".token.cleo"), "tab")
  expect page.caption()
    == "Farid’s ranking, in paces: Ada 20.00, Ben 66.71, Cleo 70.21. The arrow keys pick another member."
  expect page.count(".sightline") == 3
  page.tab.press("tab")
  expect page.count(".sightline") == 0
}

test "the first screen shows every winner, every disagreement and any tie" {
  page = first_screen()
  expect page.texts(".outcome b") == ["Ada", "Cleo", "Ben", "Cleo", "Ben"]
  page.click("summary")
  expect page.texts(".disagreement strong") == [
    "Plurality against runoff.",
    "Plurality against points.",
    "Runoff against points.",
    "Plurality against approval.",
    "Points against approval.",
    "Plurality against head-to-head.",
    "Runoff and approval against head-to-head.",
  ]
  page.drag("ada", 66, 23)
  page.drag("ben", 41, 27)
  page.drag("cleo", 71, 48)
  expect page.texts(".outcome")[4] == "Head-to-head Ada 1 win Tied"
  expect page.texts(".tie .tag") == ["Head-to-head tie"]
}

test "the first screen announces tied ballots" {
  page = first_screen()
  expect page.count(".tie") == 0
  page.drag("cleo", 63, 62)

  // On one spot, Ben and Cleo also share the most approvals.
  expect page.texts(".tie .tag") == ["Approval tie", "Tied ballot"]
}

test "the essay invites the reader to change the club, on the last map alone" {
  page = first_screen()
  page.tab.click(css("#plurality .skip"))
  expect page.tab.has_text(css(".opening + .essay"), "until the last map, where you can move them")
  expect page.tab.has_text(css("#all .essay"), "turn on “Edit the club”")
  expect page.tab.count(css(".club-controls")) == 1
}

test "the closing words score the guesses that were made, and not those that were skipped" {
  page = section("closing")
  expect page.count(".score") == 0
  page.chapter(:plurality).click(".choice.ada")
  page.chapter(:runoff).click(".choice.ada")
  page.chapter(:points).click(".skip")
  expect page.texts(".score")[0].starts_with("You called 1 of 2 elections correctly,")
}

test "the page fits a phone, even with a candidate at the map's edge" {
  set_time_limit(120s)
  page = first_screen()
  page.tab.resize(360, 740)
  page.drag("ben", 100, 40)
  for method in Method.all { page.chapter(method).click(".skip") }
  expect not page.tab.overflows_horizontally(css("html"))
  expect not page.tab.overflows_horizontally(css(".outcome > *"))
}

test "on the narrowest phones, every tile shows its method's whole name, and its figure" {
  set_time_limit(120s)
  page = first_screen()
  expect page.texts(".outcome")[4] == "Head-to-head Ben 2 wins"
  for width in [320, 340, 359, 360] {
    page.tab.resize(width, 640)
    expect not page.tab.overflows_horizontally(css("html, .outcome > *"))
  }
}

test "a tile on a phone has room to say that it's tied" {
  page = first_screen()
  page.tab.resize(360, 740)
  page.drag("cleo", 63, 62)
  expect page.texts(".outcome")[3] == "Approval Ben 15 approvals Tied"
  expect not page.tab.overflows_horizontally(css(".outcome > *"))
}

test "the page can be scrolled after a reload has made it shorter" {
  page = first_screen()
  page.tab.resize(1280, 800)
  page.click("summary")
  page.tab.hover(css("#closing p:last-child"))
  page.tab.reload()
  page.tab.hover(page.find("summary"))
  expect page.tab.bounding_box(page.find("summary")).y > -1.0
}

test "clicking about at random breaks nothing" {
  set_time_limit(120s)
  first_screen().tab.run_random_steps(60)
}
