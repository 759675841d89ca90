// A finger or a mouse is seldom quite still, so a press that slips a little isn't a drag.
import test_tabs
import ../reader { Pointer, Section, finale, on_a_phone }

with test_tabs

fn editing_the_runoff(pointer: Pointer) -> Section {
  page = if pointer == :finger { on_a_phone("all", "/", 390) } else { finale("/") }
  page.show(:runoff)
  page.tab.click("Edit the club")
  page
}

test "a tap or a click that slips selects Leila, and leaves her where she is" {
  set_time_limit(120s)
  pointer = each(Pointer.finger, Pointer.mouse)
  page = editing_the_runoff(pointer)
  slips: List<F64> = if pointer == :finger { [2.0, 7.0] } else { [3.0] }
  for slip in slips {
    page.tab.type("Member to edit", "Farid")
    page.press_along(pointer, page.handle_of("Leila"), [(slip, 0.0)])
    expect page.attribute(".handle.selected", "aria-label") == "Move Leila"
    expect page.texts("figcaption")[0].contains("If Leila stayed home, Ben would still win.")
    expect page.texts(".figures")[0] == "Round 1 Ada 13 Ben 10 Cleo 4 Dev 11 Esme 7"
    expect not page.copy_link().contains("club")
  }
}

test "a drag can come back, and end one pace from its start" {
  set_time_limit(120s)
  page = editing_the_runoff(:finger)
  pace = page.tab.bounding_box(page.find(".sheet")).width / 100.0
  page.press_along(:finger, page.handle_of("Leila"), [(30.0, 0.0), (pace, 0.0)])
  expect page.members_at(40, 19) == 1
  rounds = page.texts(".figures")
  expect rounds[0] == "Round 1 Ada 14 Ben 10 Cleo 4 Dev 10 Esme 7"
  expect rounds.last() == "Round 4 Ada 28 Ben 17"
}

test "a tap that slips leaves a candidate where they are, and a key still moves them one pace" {
  set_time_limit(120s)
  page = on_a_phone("head_to_head", "/", 390)
  page.click(".skip")
  page.press_along(:finger, page.find(".token.ada"), [(0.0, -2.0)])
  expect page.place_of("ada") == (38.0, 53.0) and page.texts("h3") == ["Ben is president"]
  expect page.texts(".total") == ["2 wins", "3 wins", "0 wins", "1 win"]
  page.tab.press_in(page.find(".token.ada"), "up")
  expect page.place_of("ada") == (38.0, 52.0)
  expect page.texts(".total") == ["3 wins", "2 wins", "0 wins", "1 win"]
}
