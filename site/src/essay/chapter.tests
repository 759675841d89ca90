// The figures here were worked out apart from the page, from the members' places.
import test_tabs
import ../reader { counted, dot_at, section }

with test_tabs

test "nothing is given away or moved before the guess" {
  page = section("plurality")
  giveaways = ":is(.whole, .territory, .crown, .bars)"
  page.tab.press_in(page.find(".token.ada"), "left")
  expect page.count(giveaways) == 0 and page.place_of("ada") == (35.0, 35.0)
  page.click(".choice.ben")
  expect page.count(giveaways) == 45 + 3 + 1 + 1
  expect page.texts(".feedback") == ["You guessed Ben, but the count says otherwise."]
  expect page.texts("h3") == ["Ada is president"] and page.count(".token.ada .crown") == 1
  expect page.chapter(:runoff).texts("h3") == ["Who will win?"]
  page.press("Withdraw Cleo")
  expect page.texts(".feedback") == ["You guessed Ben, but Ada won in the first lineup."]
}

test "a guess can be made on the map, and is only judged against the first lineup" {
  page = section("points")
  page.click(".token.dev")
  expect page.texts(".feedback") == ["You guessed Dev, and you’re right."]
  page.click(".standing .dev input")
  expect page.texts(".feedback") == ["You guessed Dev, which was right for the first lineup."]
}

test "plurality's totals and words follow a drag before it ends" {
  page = counted("plurality")
  expect page.texts(".total") == ["20 votes", "18 votes", "7 votes"]
  expect page.attribute(".ben .fill", "style") == "width: 40%;"
  page.pick_up("cleo")
  page.point_at(90, 55)
  expect page.texts(".total") == ["21 votes", "24 votes", "0 votes"]
  expect page.texts(".verdict") == ["Ben wins with 24 of the 45 votes, an outright majority."]
}

test "each round of a runoff can be put on the map" {
  page = counted("runoff")
  expect page.texts(".figures") == [
    "Round 1 Ada 16 Ben 14 Cleo 5 Dev 10",
    "Round 2 Ada 17 Ben 18 Dev 10",
    "Round 3 Ada 20 Ben 25",
  ]
  expect page.attribute(".splits button:first-child .shares .dev", "style") == "flex-grow: 10;"
  expect page.texts(".figures .name:not(.behind)") == ["Ada 16", "Ben 18", "Ben 25"]
  expect page.count(".whole.ben") == 14
  page.click(".splits button:nth-child(3)")
  expect page.count(".whole.ben") == 25 and page.texts(".sitting-out") == ["Cleo", "Dev"]
}

test "points are shown as totals, and as slices of each member's dot" {
  page = counted("points")
  expect page.texts(".total") == ["57 points", "63 points", "63 points", "87 points"]
  expect page.attribute(".dev .fill", "style").starts_with("width: 64.4")
  farid = dot_at(12, 19)
  expect ["ada", "dev", "cleo"].map(
    name => page.attribute("{farid} .slice.{name}", "stroke-dasharray")
  ) == ["3 6", "2 6", "1 6"]
  expect page.attribute("{farid} .slice.dev", "stroke-dashoffset") == "-4"
}

test "approval's rings and totals follow the reach" {
  page = counted("approval")
  expect page.texts(".total") == ["14 approvals", "15 approvals", "18 approvals"]
  expect page.count(".tie") == 0
  page.tab.type(page.find(".reach input"), "30")
  expect ["cx", "cy", "r"].map(name => page.attribute(".ring.ben", name)) == ["72", "54", "30"]
  page.point_at(33, 29)
  expect page.caption().ends_with(
    "Approves of Ada and Cleo. If Lars stayed home, Ada would still win. That count has a tie, which the alphabet settles."
  )
  expect page.texts(".total") == ["24 approvals", "22 approvals", "24 approvals"]
  expect page.texts(".tie") == [
    "Tie Ada and Cleo tie for first, with 24 approvals each. The club’s rule favors the name that comes earlier in the alphabet, so Ada wins.",
    "Recount tie If Ben withdraws, Ada and Cleo tie for first, with 24 approvals each. The club’s rule favors the name that comes earlier in the alphabet, so Ada wins.",
  ]
}

test "every match is shown, with an arrow from its winner" {
  page = counted("head_to_head")
  expect page.texts(".figures") == [
    "Ada 22 Ben 23", "Ada 24 Cleo 21", "Ada 28 Dev 17", "Ben 23 Cleo 22", "Ben 26 Dev 19",
    "Cleo 22 Dev 23",
  ]
  expect page.texts(".total") == ["2 wins", "3 wins", "0 wins", "1 win"]
  expect page.count(".arrow") == 6 and page.count(".arrow.ben") == 3
  expect page.attribute(".arrow.ada.to-dev", "transform") == "translate(38 53) rotate(-5.7)"
}
