// Moving a candidate, by mouse, touch and keyboard.
import test_tabs
import ../reader { counted, first_screen }

with test_tabs

test "a candidate follows the pointer until it's let go, and stays on the map" {
  page = first_screen()
  page.drag("ada", 50, 20)
  page.point_at(5, 5)
  expect page.place_of("ada") == (50.0, 20.0)
  page.drag("ada", -4, 30)
  expect page.place_of("ada") == (0.0, 30.0)
}

test "the arrow keys move a candidate one pace, or five with Shift" {
  page = first_screen()
  page.tab.press_in(page.find(".token.ben"), "left")
  page.tab.press("shift+up")
  expect page.place_of("ben") == (62.0, 57.0)
}

test "Alt and Left, the browser's Back, doesn't move a candidate" {
  page = first_screen()
  page.tab.press_in(page.find(".token.ben"), "alt+left")
  expect page.place_of("ben") == (63.0, 62.0)
}

test "every arrow with Alt, Ctrl or Meta is left to the browser" {
  page = first_screen()
  for held in ["alt", "ctrl", "meta"] {
    for arrow in ["left", "right", "up", "down", "shift+up"] {
      page.tab.press_in(page.find(".token.ben"), "{held}+{arrow}")
      expect page.place_of("ben") == (63.0, 62.0)
    }
  }
}

test "Escape puts back a candidate who's being dragged" {
  page = first_screen()
  page.pick_up("ada")
  page.point_at(50, 20)
  page.tab.press("escape")
  page.point_at(55, 20)
  page.tab.pointer_up()
  expect page.place_of("ada") == (32.0, 19.0)
}

test "a second finger doesn't disturb a drag, and an interrupted drag is undone" {
  page = first_screen()
  map = page.find(".sheet > svg")
  middle = page.tab.bounding_box(page.find(".token.ada")).width / 2.0
  page.tab.finger_down(page.find(".token.ada"), middle, middle)
  page.tab.finger_down(page.find(".token.ben"), middle, middle, finger: 2)
  page.tab.finger_move(map, 90.0, 70.0, finger: 2)
  page.tab.finger_up(finger: 2)
  page.tab.finger_move(map, 40.0, 44.0)
  expect page.place_of("ada") == (40.0, 44.0) and page.place_of("ben") == (63.0, 62.0)
  page.tab.cancel_touch()
  expect page.place_of("ada") == (32.0, 19.0)
}

test "a candidate who withdraws in the middle of a drag is let go of" {
  page = counted("plurality")
  page.use_tall_window()
  page.pick_up("cleo")
  page.point_at(-3, 40)
  page.tab.press_in(page.find(".standing .cleo input"), "space")
  page.tab.pointer_up()
  page.drag("ada", 50, 20)
  expect page.place_of("ada") == (50.0, 20.0)
}
