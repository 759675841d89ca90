// The page as a whole. Each part's own tests are in its folder, and reader.tests has their helpers.
import test_tabs { css }
import ./reader { finale, first_screen }

with test_tabs

test "the page fits a phone, even with a candidate at the map's edge" {
  set_time_limit(120s)
  page = first_screen()
  page.tab.resize(360, 740)
  page.drag("ben", 100, 40)
  for method in Method.all { page.chapter(method).click(".skip") }
  expect not page.tab.overflows_horizontally(css("html"))
  expect not page.tab.overflows_horizontally(css(".outcome > *"))
}

test "the page can be scrolled after a reload has made it shorter" {
  page = first_screen()
  page.tab.resize(1280, 800)
  page.click("summary")
  page.tab.hover(css("#closing p:last-child"))
  page.tab.reload()
  page.tab.hover(page.find("summary"))
  expect page.tab.bounding_box(page.find("summary")).y > -1.0
}

test "clicking about at random breaks nothing" {
  set_time_limit(120s)
  first_screen().tab.run_random_steps(60)
}

test "the example in README.md goes as it says" {
  page = finale("/?map=25_35.35_70.36_68.69_0.0.out_0.0.out#all")
  expect page.texts(".total") == ["20 votes", "18 votes", "7 votes"]
  expect page.texts("h3") == ["Ada is president"] and page.texts(".token.cleo .tag") == ["Spoiler"]
  page.press("Withdraw Cleo")
  expect page.texts(".total") == ["21 votes", "24 votes"]
    and page.texts("h3") == ["Ben is president"]
}
