import test_tabs { open_tab, wait }
import ../reader { Section, counted }

with test_tabs

test "the shading stays while its candidate moves, and is never shown out of date" {
  set_time_limit(120s)
  page = counted("plurality")
  page.click(".scouting .ben")
  wait(1s)
  row = page.attribute(".winning-ground.ben", "d")
    .split('Z')
    .list()
    .filter(it => it.contains(" 40h"))
  expect row == ["M39 40h29v1H39"]

  page.tab.press_in(page.find(".token.ben"), "left")
  expect page.count(".winning-ground") == 1
  page.tab.press_in(page.find(".token.ada"), "left")
  expect page.count(".winning-ground") == 0
  wait(1s)
  expect page.count(".winning-ground") == 1

  page.click(".standing .ben input")
  wait(1s)
  expect page.count(":is(.winning-ground, .map-note)") == 0
}

test "the tie rule is given with the shading, which it can settle" {
  set_time_limit(120s)

  // Everyone approves of Ada, so the best that Ben can do is to tie.
  page = Section { tab: open_tab("/?map=60_50.40_0.79_0.0.out_0.0.out_0.0.out"), id: "all" }
  page.click("[role=tab]:nth-child(4)")
  expect page.count(".scouting small") == 0
  page.click(".scouting .ben")
  wait(1s)
  expect page.texts(".map-note") == ["Ben can’t win from anywhere."]
  expect page.texts(".scouting small") == [
    "A spot that leads to a tie is shaded only if it still wins once that’s settled. The club’s rule favors the name that comes earlier in the alphabet.",
  ]
  page.click(".standing .ben input")
  expect page.count(".scouting small") == 0
}
