// Whose ballot a caption shows. staying_home.tests has its answer about who would win.
import test_tabs
import ../reader { Section, editing, finale, first_screen }
import ../rules/club

with test_tabs

test "pointing at a member shows their ballot" {
  page = first_screen()
  page.point_at(12, 19)
  expect page.caption() == "Farid’s ranking, in paces: Ada 20.00, Ben 66.71, Cleo 70.21."
  expect page.count(".sightline") == 3
  ends = ["x1", "y1", "x2", "y2"].map(name => page.attribute(".sightline.cleo", name))
  expect ends == ["12", "19", "75", "50"]
  page.point_at(5, 5)
  expect page.count(".sightline") == 0
}

test "the keyboard can read a member's ballot too" {
  page = first_screen()
  page.tab.press_in(page.find(".token.cleo"), "tab")
  expect page.caption()
    == "Farid’s ranking, in paces: Ada 20.00, Ben 66.71, Cleo 70.21. The arrow keys pick another member."
  expect page.count(".sightline") == 3
  page.tab.press("tab")
  expect page.count(".sightline") == 0
}

// The caption, and where the lines to the candidates begin.
fn inspection(page: Section) -> List<Text> {
  [
    page.caption().replace(" The arrow keys pick another member.", ""),
    page.attribute(".sightline.ada", "x1"),
    page.attribute(".sightline.ada", "y1"),
  ]
}

test "the keyboard shows all that pointing does, for every member" {
  set_time_limit(120s)

  // These candidates cover no member, and approval has the fullest caption.
  page = finale("/?map=40_5.5_95.5_5.75_95.75_50.5")
  page.show(:approval)
  page.tab.press_in(page.find(".token.esme"), "tab")
  var by_keys = List<List<Text>>()
  for _ in club.usual_members {
    by_keys.push(inspection(page))
    page.tab.press("right")
  }

  for i, member in club.usual_members {
    page.point_at(member.at.x, member.at.y)
    expect inspection(page) == by_keys[i] and by_keys[i][0].starts_with("{member.name}’s")
  }
}

fn with_zoe_selected() -> Section {
  page = editing("/")
  page.use_tall_window()
  page.tab.click(page.handle_of("Zoe"))
  page
}

test "a member who's pointed at takes the caption from the selected one, and then gives it back" {
  page = with_zoe_selected()
  page.tab.hover(page.handle_of("Milo"))
  expect page.caption().starts_with("Milo’s ranking") and page.texts(".home") == ["Send Zoe home"]
  page.point_at(60, 78)
  expect page.caption()
    == "Zoe’s ranking, in paces: Ada 29.83, Ben 33.24, Esme 72.01, Cleo 74.33, Dev 81.15. If Zoe stayed home, Ada would still win. Drag any member to move them."
}

test "once the switch is off, the caption says what the dots show under each method" {
  page = with_zoe_selected()
  page.tab.hover(page.handle_of("Milo"))
  page.point_at(60, 78)
  page.set_editing(false)
  invitation = "Drag a candidate, or point at a member to read their ballot."
  expect page.caption() == "Each dot shows who gets its vote. {invitation}"
  page.show(:points)
  expect page.caption() == "Each dot is sliced by the points it gives. {invitation}"
  page.show(:approval)
  expect page.caption() == "Each dot ticks every ring that it’s in. {invitation}"
}

test "the votes and the selected member's caption follow a drag, and Escape takes both back" {
  page = with_zoe_selected()
  page.pick_up("ada")
  page.point_at(50, 40)
  expect page.texts(".total") == ["21 votes", "9 votes", "3 votes", "10 votes", "2 votes"]
  expect page.caption()
    == "Zoe’s ranking, in paces: Ben 33.24, Ada 42.20, Esme 72.01, Cleo 74.33, Dev 81.15. If Zoe stayed home, Ada would still win. Drag any member to move them."

  page.tab.press("escape")
  expect page.texts(".total") == ["13 votes", "10 votes", "4 votes", "11 votes", "7 votes"]
  expect page.caption().starts_with("Zoe’s ranking, in paces: Ada 29.83, Ben 33.24")

  page.tab.pointer_up()
  page.pick_up_member("Zoe")
  page.point_at(50, 40)
  expect page.texts(".total") == ["12 votes", "10 votes", "4 votes", "11 votes", "8 votes"]
  expect page.caption()
    == "Zoe’s ranking, in paces: Esme 31.89, Cleo 32.25, Ada 34.13, Ben 38.83, Dev 42.72. If Zoe stayed home, Ada would still win. Drag any member to move them."
}
