import test_tabs
import ../reader { finale, three }

with test_tabs

test "five methods elect five presidents, until one candidate moves to the middle" {
  page = finale("/")
  expect page.texts(".outcome") == [
    "Plurality Ada 13 votes",
    "Runoff Ben 30 votes",
    "Points Cleo 101 points",
    "Approval Dev 12 approvals",
    "Head-to-head Esme 4 wins",
  ]
  expect page.texts(".spread") == ["5 different winners"]
  page.drag("esme", 34, 48)
  expect page.count(".outcome.esme") == 5 and page.texts(".spread") == ["All five methods agree."]
}

test "each method's tab explains its disagreement with all four others" {
  page = finale("/")
  for i, name in Name.all {
    page.show(Method.all[i])
    expect page.texts("h3") == ["{name.label} is president"]
    expect page.count(".disagreement") == 4 and page.count(".member") == 45
  }
}

test "the circle in a verdict begins with the winner, and goes on to the earliest name" {
  page = finale("/?map=25_52.37_45.41_55.38_54.45_49.45")
  page.show(:head_to_head)

  // Cleo, Dev and Esme run in a circle too.
  expect page.texts(".verdict") == [
    "Nobody beats everybody, because the majorities run in a circle: Cleo beats Ada 26–19, Ada beats Esme 28–17 and Esme beats Cleo 24–21. Cleo is elected with 3 wins out of 4. Cleo loses 21–24 to Esme.",
  ]
}

test "the circle begins with a winner whom the alphabet picked, and the tie is announced" {
  page = finale("/?map=25_49.38_51.39_52.37_51.38_52.39")
  page.show(:head_to_head)
  expect page.texts(".findings > .tie")[0]
    == "Tie Dev and Esme tie for first, with 3 wins each. The club’s rule favors the name that comes earlier in the alphabet, so Dev wins."
  expect page.texts(".verdict")[0]
    .contains("circle: Dev beats Cleo 26–19, Cleo beats Esme 28–17 and Esme beats Dev 28–17. ")
}

test "a copied link opens the same map" {
  page = finale("/")
  page.tab.press_in(page.find(".token.ada"), "shift+down")
  page.click(".standing .cleo input")
  page.click(".share")
  link = page.copied_address()
  expect link == "/?map=25_68.16_82.62_18.44.out_10.25_26.61#all"

  friend = finale(link)
  expect friend.place_of("ada") == (68.0, 16.0) and friend.count(".token") == 4
  expect friend.texts(".outcome") == page.texts(".outcome")
  expect friend.tab.bounding_box(friend.find("h2")).y < 400.0
}

test "a damaged link says so, and shows the usual map" {
  page = finale("/?map=25_68.11_82")
  expect page.tab.is_visible("That link’s map couldn’t be read, so here is the usual one.")
  expect page.texts(".spread") == ["5 different winners"]
}

test "a link with a club and no map has the usual candidates, and Reset keeps its club" {
  page = finale("/?club=60.40")
  expect page.totals(:plurality) == [1, 0, 0, 0, 0] and page.tab.is_disabled(page.find(".reset"))
  page.click(".standing .ada input")
  page.click(".reset")
  expect page.totals(:plurality) == [1, 0, 0, 0, 0]
}

test "if either part of a link is damaged, both the candidates and the club are the usual ones" {
  too_many = List.filled(46, Text("60.40")).join("_")
  clubs: List<Text> = ["", "60.40.home", "101.40", "60.40_x", too_many]
  addresses = clubs.map(it => "{three}&club={it}") + ["/?map=25_68.11_82&club=60.40"]
  page = finale(addresses[each(0..addresses.size)])
  expect page.tab.is_visible("That link’s map couldn’t be read, so here is the usual one.")
  expect page.totals(:plurality) == [13, 10, 4, 11, 7]
}

test "the map holds still during a drag, while the prose beside it shrinks" {
  page = finale("/")
  page.tab.hover(page.find(".disagreement:last-of-type"))
  page.pick_up("esme")
  before = page.tab.bounding_box(page.find(".sheet"))
  page.point_at(34, 48)
  expect page.count(".disagreement") == 0
  expect page.tab.bounding_box(page.find(".sheet")) == before
}
