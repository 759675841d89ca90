import test_tabs
import ../reader { counted }

with test_tabs

test "a puzzle is solved only on its own terms" {
  page = counted("plurality")
  page.press("Withdraw Cleo")
  expect page.texts("h3") == ["Ben is president"] and page.count(".solved") == 0
  page.press("Bring Cleo back")
  page.drag("cleo", 90, 55)
  expect page.count(".solved") == 1
  page.tab.press_in(page.find(".token.ada"), "left")
  expect page.count(".solved") == 0
}

test "Show me sets up the circle of majorities, and its tie is announced" {
  page = counted("head_to_head")
  page.click(".puzzle button")
  expect page.count(".solved") == 1
  expect page.texts(".verdict")[0].starts_with(
    "Nobody beats everybody, because the majorities run in a circle: Ada beats Dev 25–20, Dev beats Ben 23–22 and Ben beats Ada 23–22."
  )
  expect page.texts(".findings > .tie")[0]
    .starts_with("Tie Ada, Ben and Dev tie for first, with 2 wins each.")
}
