import test_tabs { css }
import ../reader { Section, finale, three }

with test_tabs

// The caption, and where the lines to the candidates begin.
fn inspection(page: Section) -> List<Text> {
  [
    page.caption().replace(" The arrow keys pick another member.", ""),
    page.attribute(".sightline.ada", "x1"),
    page.attribute(".sightline.ada", "y1"),
  ]
}

test "the keyboard shows all that pointing does, for every member" {
  set_time_limit(120s)

  // These candidates cover no member, and approval has the fullest caption.
  page = finale("/?map=40_5.5_95.5_5.75_95.75_50.5")
  page.show(:approval)
  page.tab.press_in(page.find(".token.esme"), "tab")
  var by_keys = List<List<Text>>()
  for _ in club.usual_members {
    by_keys.push(inspection(page))
    page.tab.press("right")
  }

  for i, member in club.usual_members {
    page.point_at(member.at.x, member.at.y)
    expect inspection(page) == by_keys[i] and by_keys[i][0].starts_with("{member.name}’s")
  }
}

test "a member at home is a ring with no ballot, unlike a voter who leaves it blank" {
  page = finale("{three}&club=50.75_35.40.home")
  page.show(:approval)
  expect page.count(".at-home") == 44 and page.count(".blank") == 1 and page.count(".whole") == 0
  page.point_at(35, 40)
  expect page.caption() == "Fiona is at home, and casts no ballot."
  expect page.count(".sightline") == 0
  page.point_at(50, 75)
  expect page.caption()
    .ends_with("Approves of nobody. Farid is the only voter, and can’t stay home.")
}

test "the map shows how many voters share a spot, and leaves out those at home" {
  page = finale("{three}&club=10.40_10.40_55.40_90.40{each("", "_10.40.home_90.40.home")}")
  expect page.texts(".headcount") == ["2"]
  expect page.attribute(".headcount", "style") == "left: 10%; top: 50%;"
  page.point_at(90, 40)
  expect page.caption().starts_with("Gwen’s ranking")
}

test "a member in the map's corner can be pointed at, and a crowd there fits a phone" {
  page = finale("/?club={List.filled(44, Text("100.0")).join("_")}_0.80")
  page.tab.resize(360, 740)
  page.show(:approval)
  page.point_at(0, 80)
  expect page.caption().starts_with("Zoe’s ranking")
  expect page.texts(".headcount") == ["44"] and not page.tab.overflows_horizontally(css("html"))
}
