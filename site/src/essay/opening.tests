// The first screen, and its tiles.
import test_tabs { css }
import ../reader { first_screen }

with test_tabs

test "the first screen shows every winner, every disagreement and any tie" {
  page = first_screen()
  expect page.texts(".outcome b") == ["Ada", "Cleo", "Ben", "Cleo", "Ben"]
  page.click("summary")
  expect page.texts(".disagreement strong") == [
    "Plurality against runoff.",
    "Plurality against points.",
    "Runoff against points.",
    "Plurality against approval.",
    "Points against approval.",
    "Plurality against head-to-head.",
    "Runoff and approval against head-to-head.",
  ]
  page.drag("ada", 66, 23)
  page.drag("ben", 41, 27)
  page.drag("cleo", 71, 48)
  expect page.texts(".outcome")[4] == "Head-to-head Ada 1 win Tied"
  expect page.texts(".tie .tag") == ["Head-to-head tie"]
}

test "the first screen announces tied ballots" {
  page = first_screen()
  expect page.count(".tie") == 0
  page.drag("cleo", 63, 62)

  // On one spot, Ben and Cleo also share the most approvals.
  expect page.texts(".tie .tag") == ["Approval tie", "Tied ballot"]
}

test "on the narrowest phones, every tile shows its method's whole name, and its figure" {
  set_time_limit(120s)
  page = first_screen()
  expect page.texts(".outcome")[4] == "Head-to-head Ben 2 wins"
  for width in [320, 340, 359, 360] {
    page.tab.resize(width, 640)
    expect not page.tab.overflows_horizontally(css("html, .outcome > *"))
  }
}

test "a tile on a phone has room to say that it's tied" {
  page = first_screen()
  page.tab.resize(360, 740)
  page.drag("cleo", 63, 62)
  expect page.texts(".outcome")[3] == "Approval Ben 15 approvals Tied"
  expect not page.tab.overflows_horizontally(css(".outcome > *"))
}

test "when all five methods elect Ada, the first screen says that they don't disagree" {
  page = first_screen()
  page.use_tall_window()
  page.click("summary")
  page.drag("ada", 50, 40)
  expect page.texts(".outcome") == [
    "Plurality Ada 24 votes",
    "Runoff Ada 24 votes",
    "Points Ada 61 points",
    "Approval Ada 18 approvals",
    "Head-to-head Ada 2 wins",
  ]
  expect page.count(".tie") == 0 and page.texts("details p") == ["Just now, they don’t."]
}
