// How each change to the last map's club is counted.
import test_tabs
import ../reader { Section, editing, finale, three }
import ../rules/map_code
import ../rules/method { Method }

with test_tabs

test "the committee's nine ballots elect three different candidates" {
  page = finale("/")
  page.press("Committee")
  expect page.texts(".turnout") == ["9 of the 45 members vote"]
  expect page.totals(:plurality) == [2, 2, 0, 4, 1]
  expect page.totals(:points) == [14, 16, 22, 18, 20]
  expect page.totals(:approval) == [1, 0, 3, 4, 1]
  page.show(:runoff)
  expect page.texts(".verdict")[0].ends_with("Ben wins with 5 of the 9 votes in round 4.")
  expect page.texts(".outcome b") == ["Dev", "Ben", "Cleo", "Dev", "Cleo"]
  expect page.texts(".outcome")[4] == "Head-to-head Cleo 4 wins"
  page.press("Two camps")
  expect page.texts(".turnout") == ["45 of the 45 members vote"]
  expect page.copy_link().starts_with("/?map=25_68.11_82.62_18.44_10.25_26.61&club=")
}

test "each button replaces the whole club, and nothing else" {
  map = "/?map=40_1.2_3.4.out_5.6_7.8_9.10"
  page = finale("{map}&club=60.40")
  for preset in [Preset.two_camps, :committee, :one_crowd] {
    page.press(preset.label)
    expect page.copy_link() == "{map}&club={map_code.write_club(clubs.of(preset))}#all"
  }

  page.press("Usual club")
  expect page.copy_link() == "{map}#all"
}

fn expect_fiona_moved(page: Section) {
  expect page.totals(:plurality) == [13, 10, 3, 11, 8]
  expect page.totals(:points) == [94, 95, 100, 60, 101]
  expect page.texts("h3") == ["Esme is president"]
  expect page.texts(".spread") == ["4 different winners"] and page.members_at(14, 57) == 1
}

test "moving Fiona changes the last map alone, and outlasts the switch and Reset" {
  set_time_limit(120s)
  page = editing("/")
  page.select("Fiona")
  page.press("Move by arrow keys")
  for _ in 0..4 { page.tab.press("shift+down") }
  expect_fiona_moved(page)
  page.set_editing(false)
  expect_fiona_moved(page)
  page.tab.press_in(page.find(".token.ada"), "shift+down")
  page.click(".reset")
  expect_fiona_moved(page)
  for id in "top plurality runoff points approval head_to_head".words() {
    expect page.other(id).members_at(14, 37) == 1
  }

  page.press("Usual club")
  expect page.texts(".spread") == ["5 different winners"] and not page.copy_link().contains("club")
}

test "with Luis at home, Esme draws twice and wins on match points" {
  set_time_limit(120s)
  page = editing("/")
  page.select("Luis")
  page.press("Send Luis home")
  expect page.texts(".turnout") == ["44 of the 45 members vote"]
  expect page.totals(:plurality) == [13, 10, 4, 11, 6]
  page.click(".check")
  expect page.texts("tbody tr").last() == "Total 44 13 10 4 11 6"
  expect page.texts("tr:not(:last-child) td:nth-child(2)").filter_map(it => it.to_int()).sum() == 44
  page.tab.press("escape")

  expect page.totals(:head_to_head) == [4, 5, 5, 0, 6]
  expect page.texts(".findings > .tie").map(it => "{it.cut('.').0}")
    == ["Draw 2 matches are drawn 22–22: Ben against Esme and Cleo against Esme"]
  expect page.texts(".verdict") == [
    "Esme is elected with 6 match points out of 8. Esme draws 22–22 with Ben and 22–22 with Cleo.",
  ]
  expect page.texts(".spoiler") == [
    "Ada is a spoiler. Recount without Ada, and Ben wins instead of Esme, with 5 match points to Esme’s 4. Withdraw Ada",
    "Ben is a spoiler. Recount without Ben, and Cleo wins instead of Esme, with 5 match points to Esme’s 5. In that recount, Cleo and Esme tie for first, with 5 match points each. The club’s rule favors the name that comes earlier in the alphabet, so Cleo wins. Withdraw Ben",
  ]
}

test "the last voter can't be sent home, and a member at home has no tied ballot" {
  set_time_limit(120s)
  page = editing("{three}&club=60.40_35.40.home")
  page.select("Farid")
  expect page.texts(".turnout") == ["1 of the 45 members votes"]
  expect page.tab.is_disabled("Send Farid home")
  for method in Method.all {
    page.show(method)
    words = page.texts(".exhibit")[0]
    expect ["1 votes", "1 members", "blank", "Tied ballot"].filter(it => words.contains(it)) == []
  }

  expect page.totals(:plurality) == [0, 1, 0] and page.totals(:points) == [0, 2, 1]
  expect page.totals(:approval) == [0, 1, 1]
  expect page.texts(".findings > .tie").map(it => "{it.cut('.').0}")
    == ["Tie Ben and Cleo tie for first, with 1 approval each"]

  page.select("Fiona (at home)")
  page.press("Bring Fiona back")
  expect page.totals(:plurality) == [1, 1, 0] and page.texts("h3") == ["Ada is president"]
  expect page.texts(".findings > .tie").map(it => "{it.cut('.').0}") == [
    "Tie Ada and Ben tie for first, with 1 vote each",
    "Tied ballot Fiona is exactly as near to one candidate as to another",
  ]
}

test "the controls, a tile in match points and their worksheet all fit a phone" {
  set_time_limit(120s)
  page = finale("/")
  page.tab.resize(360, 740)
  height = page.tab.bounding_box(page.find(".outcomes")).height
  page.set_editing(true)
  page.select("Luis")
  page.press("Send Luis home")
  expect page.tab.bounding_box(page.find(".outcomes")).height.round() == height.round()
  page.show(:head_to_head)
  page.click(".check")
  for width in [320, 360, 390, 430, 600] {
    page.tab.resize(width, 740)
    expect not page.tab.overflows_horizontally(
      page.find(":is(.amount, .club-controls, dialog, dialog td)")
    )
  }
}
