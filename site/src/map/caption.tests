// Whose ballot a caption shows. staying_home.tests has its answer about who would win.
import test_tabs
import ../reader { Section, finale, first_screen }
import ../rules/club

with test_tabs

test "pointing at a member shows their ballot" {
  page = first_screen()
  page.point_at(12, 19)
  expect page.caption() == "Farid’s ranking, in paces: Ada 20.00, Ben 66.71, Cleo 70.21."
  expect page.count(".sightline") == 3
  ends = ["x1", "y1", "x2", "y2"].map(name => page.attribute(".sightline.cleo", name))
  expect ends == ["12", "19", "75", "50"]
  page.point_at(5, 5)
  expect page.count(".sightline") == 0
}

test "the keyboard can read a member's ballot too" {
  page = first_screen()
  page.tab.press_in(page.find(".token.cleo"), "tab")
  expect page.caption()
    == "Farid’s ranking, in paces: Ada 20.00, Ben 66.71, Cleo 70.21. The arrow keys pick another member."
  expect page.count(".sightline") == 3
  page.tab.press("tab")
  expect page.count(".sightline") == 0
}

// The caption, and where the lines to the candidates begin.
fn inspection(page: Section) -> List<Text> {
  [
    page.caption().replace(" The arrow keys pick another member.", ""),
    page.attribute(".sightline.ada", "x1"),
    page.attribute(".sightline.ada", "y1"),
  ]
}

test "the keyboard shows all that pointing does, for every member" {
  set_time_limit(120s)

  // These candidates cover no member, and approval has the fullest caption.
  page = finale("/?map=40_5.5_95.5_5.75_95.75_50.5")
  page.show(:approval)
  page.tab.press_in(page.find(".token.esme"), "tab")
  var by_keys = List<List<Text>>()
  for _ in club.usual_members {
    by_keys.push(inspection(page))
    page.tab.press("right")
  }

  for i, member in club.usual_members {
    page.point_at(member.at.x, member.at.y)
    expect inspection(page) == by_keys[i] and by_keys[i][0].starts_with("{member.name}’s")
  }
}
