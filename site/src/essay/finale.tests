import test_tabs { css }
import ../reader { finale, first_screen }

with test_tabs

test "five methods elect five presidents, until one candidate moves to the middle" {
  page = finale("/")
  expect page.texts(".outcome") == [
    "Plurality Ada 13 votes",
    "Runoff Ben 30 votes",
    "Points Cleo 101 points",
    "Approval Dev 12 approvals",
    "Head-to-head Esme 4 wins",
  ]
  expect page.texts(".spread") == ["5 different winners"]
  page.drag("esme", 34, 48)
  expect page.count(".outcome.esme") == 5 and page.texts(".spread") == ["All five methods agree."]
}

test "each method's tab explains its disagreement with all four others" {
  page = finale("/")
  for i, name in Name.all {
    page.show(Method.all[i])
    expect page.texts("h3") == ["{name.label} is president"]
    expect page.count(".disagreement") == 4 and page.count(".member") == 45
  }
}

test "the essay invites the reader to change the club, on the last map alone" {
  page = first_screen()
  page.tab.click(css("#plurality .skip"))
  expect page.tab.has_text(css(".opening + .essay"), "until the last map, where you can move them")
  expect page.tab.has_text(css("#all .essay"), "turn on “Edit the club”")
  expect page.tab.count(css(".club-controls")) == 1
}
