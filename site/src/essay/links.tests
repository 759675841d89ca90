// Opening a link in a tab that has been used already.
import test_tabs { css }
import ../reader { finale, three }

with test_tabs

test "a link brings its map back after Reset" {
  page = finale("{three}#all")
  page.click(".reset")
  expect page.count(".token") == 5 and page.texts("h3") == ["Ada is president"]
  page.tab.visit("{three}#all")
  expect page.count(".token") == 3 and page.texts("h3") == ["Ben is president"]
}

test "a tile and Back keep the reader's changes, and the link then brings its club back" {
  set_time_limit(120s)
  link = "{three}&club=10.40_10.40_10.40_55.40#all"
  page = finale(link)
  expect page.totals(:plurality) == [3, 1, 0]
  page.press("Usual club")
  page.click(".reset")
  expect page.totals(:plurality) == [13, 10, 4, 11, 7]
  page.tab.click(css("a[href='#runoff']"))
  page.tab.back()
  expect page.totals(:plurality) == [13, 10, 4, 11, 7]
  page.tab.visit(link)
  expect page.count(".token") == 3 and page.texts(".turnout") == ["4 of the 45 members vote"]
  expect page.totals(:plurality) == [3, 1, 0]
}
