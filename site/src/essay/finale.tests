import test_tabs { css }
import ../reader { finale, first_screen }

with test_tabs

test "five methods elect five presidents, until one candidate moves to the middle" {
  page = finale("/")
  expect page.texts(".outcome") == [
    "Plurality Ada 13 votes",
    "Runoff Ben 30 votes",
    "Points Cleo 101 points",
    "Approval Dev 12 approvals",
    "Head-to-head Esme 4 wins",
  ]
  expect page.texts(".spread") == ["5 different winners"]
  page.drag("esme", 34, 48)
  expect page.count(".outcome.esme") == 5 and page.texts(".spread") == ["All five methods agree."]
}

test "each method's tab explains its disagreement with all four others" {
  page = finale("/")
  for i, name in Name.all {
    page.show(Method.all[i])
    expect page.texts("h3") == ["{name.label} is president"]
    expect page.count(".disagreement") == 4 and page.count(".member") == 45
  }
}

test "the circle in a verdict begins with the winner, and goes on to the earliest name" {
  page = finale("/?map=25_52.37_45.41_55.38_54.45_49.45")
  page.show(:head_to_head)

  // Cleo, Dev and Esme run in a circle too.
  expect page.texts(".verdict") == [
    "Nobody beats everybody, because the majorities run in a circle: Cleo beats Ada 26–19, Ada beats Esme 28–17 and Esme beats Cleo 24–21. Cleo is elected with 3 wins out of 4. Cleo loses 21–24 to Esme.",
  ]
}

test "the circle begins with a winner whom the alphabet picked, and the tie is announced" {
  page = finale("/?map=25_49.38_51.39_52.37_51.38_52.39")
  page.show(:head_to_head)
  expect page.texts(".findings > .tie")[0]
    == "Tie Dev and Esme tie for first, with 3 wins each. The club’s rule favors the name that comes earlier in the alphabet, so Dev wins."
  expect page.texts(".verdict")[0]
    .contains("circle: Dev beats Cleo 26–19, Cleo beats Esme 28–17 and Esme beats Dev 28–17. ")
}

test "the essay invites the reader to change the club, on the last map alone" {
  page = first_screen()
  page.tab.click(css("#plurality .skip"))
  expect page.tab.has_text(css(".opening + .essay"), "until the last map, where you can move them")
  expect page.tab.has_text(css("#all .essay"), "turn on “Edit the club”")
  expect page.tab.count(css(".club-controls")) == 1
}
