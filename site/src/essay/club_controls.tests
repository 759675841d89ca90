// The figures here are the owner's.
import test_tabs
import ../reader { Section, finale }
import ../rules/map_code

with test_tabs

fn copied_query(page: Section) -> Text {
  page.click(".share")
  "{(page.tab.copied() else "").cut('?').1 else ""}"
}

test "the committee's nine ballots elect three different candidates" {
  page = finale("/")
  page.press("Committee")
  expect page.texts(".turnout") == ["9 of the 45 members vote"]
  expect page.totals(:plurality) == [2, 2, 0, 4, 1]
  expect page.totals(:points) == [14, 16, 22, 18, 20]
  expect page.totals(:approval) == [1, 0, 3, 4, 1]
  page.show(:runoff)
  expect page.texts(".verdict")[0].ends_with("Ben wins with 5 of the 9 votes in round 4.")
  expect page.texts(".outcome b") == ["Dev", "Ben", "Cleo", "Dev", "Cleo"]
  expect page.texts(".outcome")[4] == "Head-to-head Cleo 4 wins"
  page.press("Two camps")
  expect page.texts(".turnout") == ["45 of the 45 members vote"]
  expect copied_query(page).starts_with("map=25_68.11_82.62_18.44_10.25_26.61&club=")
}

test "each button replaces the whole club, and nothing else" {
  map = "map=40_1.2_3.4.out_5.6_7.8_9.10"
  page = finale("/?{map}&club=60.40")
  for preset in [Preset.two_camps, :committee, :one_crowd] {
    page.press(preset.label)
    expect copied_query(page) == "{map}&club={map_code.write_club(clubs.of(preset))}#all"
  }

  page.press("Usual club")
  expect copied_query(page) == "{map}#all"
}
