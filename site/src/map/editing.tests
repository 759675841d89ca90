// Moving members on the last map, by mouse, touch and keyboard.
import test_tabs
import ../reader { edit_switch, editing, finale, three }

with test_tabs

test "a member can be dragged just while the switch is on, and stays on the map" {
  page = editing("/")
  page.drag_member("Luis", -3, 70)
  page.drag("ada", 50, 20)
  expect page.members_at(0, 70) == 1 and page.place_of("ada") == (50.0, 20.0)
  page.set_editing(false)
  page.point_at(12, 19)
  page.tab.pointer_down()
  page.point_at(5, 5)
  page.tab.pointer_up()
  expect page.members_at(12, 19) == 1 and page.members_at(0, 70) == 1
}

test "Escape puts back a member who's being dragged" {
  page = editing("/")
  page.pick_up_member("Fiona")
  page.point_at(50, 20)
  expect page.members_at(50, 20) == 1
  page.tab.press("escape")
  page.point_at(55, 20)
  page.tab.pointer_up()
  expect page.members_at(14, 37) == 1
}

test "a member who's held when the switch goes off is let go of" {
  page = editing("/")
  page.use_tall_window()
  page.pick_up_member("Fiona")
  page.point_at(-3, 40)
  page.tab.press_in(edit_switch, "space")
  page.tab.pointer_up()
  page.drag("ada", 50, 20)
  expect page.place_of("ada") == (50.0, 20.0) and page.members_at(0, 40) == 1
}

test "a finger moves a member, sends them home and brings them back, whatever a second one does" {
  page = finale("/")
  page.tab.resize(390, 800)
  page.tab.tap(edit_switch)
  map = page.find(".sheet > svg")
  middle = page.tab.bounding_box(page.handle_of("Zoe")).width / 2.0
  page.tab.finger_down(page.handle_of("Zoe"), middle, middle)
  page.tab.finger_down(page.handle_of("Luis"), middle, middle, finger: 2)
  page.tab.finger_move(map, 20.0, 70.0, finger: 2)
  page.tab.finger_up(finger: 2)
  page.tab.finger_move(map, 40.0, 44.0)
  page.tab.finger_up()
  expect page.members_at(40, 44) == 1 and page.members_at(41, 62) == 1
  page.tab.tap("Send Zoe home")
  page.tab.tap(page.handle_of("Luis"))
  page.tab.tap("Send Luis home")
  expect page.count(".at-home") == 2
  page.tab.tap(page.handle_of("Zoe"))
  page.tab.tap("Bring Zoe back")
  expect page.count(".at-home") == 1
}

test "the keyboard alone moves a member, sends them home and brings them back" {
  page = finale("/")
  page.tab.press_in(edit_switch, "space")
  for key in "tab down tab enter tab enter right shift+down alt+left".words() {
    page.tab.press(key)
  }

  expect page.members_at(15, 42) == 1
  expect page.caption().starts_with("Fiona is at home")
  for key in "tab tab tab enter".words() { page.tab.press(key) }
  expect page.caption().starts_with("Fiona’s ranking, in paces: Cleo 3.61,")
}

test "a member who's under a candidate and another member can be picked by name, and dragged" {
  page = editing("{three}&club=5.5_50.40_50.40")
  page.select("Fiona")
  page.drag_member("Fiona", 90, 70)
  expect page.caption().starts_with("Fiona’s ranking, in paces: Cleo 31.62,")
  expect page.members_at(50, 40) == 1 and page.place_of("ben") == (50.0, 40.0)
}

test "turning the switch on selects Farid, whoever was selected before" {
  page = editing("/")
  page.select("Zoe")
  page.set_editing(false)
  expect page.count(":is(.handle, .member-controls)") == 0
  page.set_editing(true)
  expect page.texts(".home") == ["Send Farid home"]
  expect page.attribute(".handle.selected", "aria-label") == "Move Farid"
}
