// What's drawn on a map.
import test_tabs { css }
import ../reader { finale, first_screen, three }

with test_tabs

test "each dot has the color of the nearest candidate" {
  page = first_screen()
  expect ["ada", "ben", "cleo"].map(name => page.count(".whole.{name}")) == [17, 13, 15]
}

test "a territory ends halfway to the next candidate" {
  page = first_screen()
  page.drag("ada", 20, 40)
  page.drag("ben", 50, 40)
  page.drag("cleo", 90, 40)
  expect page.attribute(".territory.ben", "points") == "35.0,0.0 70.0,0.0 70.0,80.0 35.0,80.0"
  page.drag("ben", 20, 40)
  expect page.attribute(".territory.ben", "points") == "" and page.count(".whole.ben") == 0
}

test "a member at home is a ring with no ballot, unlike a voter who leaves it blank" {
  page = finale("{three}&club=50.75_35.40.home")
  page.show(:approval)
  expect page.count(".at-home") == 44 and page.count(".blank") == 1 and page.count(".whole") == 0
  page.point_at(35, 40)
  expect page.caption() == "Fiona is at home, and casts no ballot."
  expect page.count(".sightline") == 0
  page.point_at(50, 75)
  expect page.caption()
    .ends_with("Approves of nobody. Farid is the only voter, and can’t stay home.")
}

test "the map shows how many voters share a spot, and leaves out those at home" {
  page = finale("{three}&club=10.40_10.40_55.40_90.40{each("", "_10.40.home_90.40.home")}")
  expect page.texts(".headcount") == ["2"]
  expect page.attribute(".headcount", "style") == "left: 10%; top: 50%;"
  page.point_at(90, 40)
  expect page.caption().starts_with("Gwen’s ranking")
}

test "a member in the map's corner can be pointed at, and a crowd there fits a phone" {
  page = finale("/?club={List.filled(44, Text("100.0")).join("_")}_0.80")
  page.tab.resize(360, 740)
  page.show(:approval)
  page.point_at(0, 80)
  expect page.caption().starts_with("Zoe’s ranking")
  expect page.texts(".headcount") == ["44"] and not page.tab.overflows_horizontally(css("html"))
}

test "a headcount is drawn above its spot, unless that's near the top edge" {
  page = finale("/?club=30.4_30.4_70.5_70.5_70.5")
  expect page.texts(".turnout") == ["5 of the 45 members vote"]
  expect page.texts(".headcount") == ["2", "3"]
  map = page.tab.bounding_box(page.find(".sheet"))
  pace = map.width / 100.0
  headcounts = page.tab.bounding_boxes(page.find(".headcount"))
  expect headcounts[0].y > map.y + 4.0 * pace
  expect headcounts[1].y + headcounts[1].height < map.y + 5.0 * pace
}

test "two candidates who stand too close have no arrow between them" {
  page = finale("/?map=25_20.40_29.40_80.40_0.0.out_0.0.out")
  expect page.totals(:head_to_head) == [0, 2, 1] and page.texts(".figures")[0] == "Ada 8 Ben 37"
  expect page.count(".arrow") == 2
  expect page.count(".arrow.ben.to-cleo") == 1 and page.count(".arrow.cleo.to-ada") == 1

  page.tab.press_in(page.find(".token.ben"), "right")
  expect page.place_of("ben") == (30.0, 40.0) and page.texts(".figures")[0] == "Ada 10 Ben 35"
  expect page.count(".arrow") == 3 and page.count(".arrow.ben.to-ada") == 1
}
