import test_tabs { wait }
import ../reader { counted }

with test_tabs

test "the shading stays while its candidate moves, and is never shown out of date" {
  set_time_limit(120s)
  page = counted("plurality")
  page.click(".scouting .ben")
  wait(1s)
  row = page.attribute(".winning-ground.ben", "d")
    .split('Z')
    .list()
    .filter(it => it.contains(" 40h"))
  expect row == ["M39 40h29v1H39"]

  page.tab.press_in(page.find(".token.ben"), "left")
  expect page.count(".winning-ground") == 1
  page.tab.press_in(page.find(".token.ada"), "left")
  expect page.count(".winning-ground") == 0
  wait(1s)
  expect page.count(".winning-ground") == 1

  page.click(".standing .ben input")
  wait(1s)
  expect page.count(":is(.winning-ground, .map-note)") == 0
}
