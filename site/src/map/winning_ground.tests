import test_tabs { wait }
import ../reader { Section, counted, finale, three }

with test_tabs

// Reads back the places that are drawn in one shade. Each strip is written as "M39 40h29v1H39Z".
fn spots(page: Section, shade: Str) -> List<(Int, Int)> {
  var found = List<(Int, Int)>()
  for strip in page.attribute(".winning-ground .{shade}", "d").split('M').list()[1..] {
    [some(x), some(y), some(length), ..] = strip
        .replace("h", " ")
        .replace("v", " ")
        .words()
        .list()
        .map(it => it.to_int())
      else panic("a strip begins with three numbers")
    expect strip == "{x} {y}h{length}v1H{x}Z"
    for step in 0..length { found.push((x + step, y)) }
  }

  found
}

fn shaded(page: Section, name: Str) -> (List<(Int, Int)>, List<(Int, Int)>) {
  page.click(".scouting .{name}")
  wait(1s)
  expect page.count(".winning-ground.{name}") == 1
  (spots(page, "full"), spots(page, "pale"))
}

test "the shading stays while its candidate moves, and is never shown out of date" {
  set_time_limit(120s)
  page = counted("plurality")
  (full, pale) = shaded(page, "ben")
  expect (full + pale).filter(it => it.1 == 40).sorted() == List.filled_by(29, i => (39 + i, 40))

  page.tab.press_in(page.find(".token.ben"), "left")
  expect page.count(".winning-ground") == 1
  page.tab.press_in(page.find(".token.ada"), "left")
  expect page.count(".winning-ground") == 0
  wait(1s)
  expect page.count(".winning-ground") == 1

  page.click(".standing .ben input")
  wait(1s)
  expect page.count(":is(.winning-ground, .map-note)") == 0
}

test "a key gives both shades and the tie rule, just while the shading is on" {
  set_time_limit(120s)

  // Everyone approves of Ada, so the best that Ben can do is to tie.
  page = finale("/?map=60_50.40_0.79_0.0.out_0.0.out_0.0.out")
  page.show(:approval)
  expect page.count(".shading-key") == 0
  page.click(".scouting .ben")
  wait(1s)
  expect page.texts(".map-note") == ["Ben can’t win from anywhere."]
  expect page.texts(".shading-key small") == [
    "The club’s rule favors the name that comes earlier in the alphabet. A spot that loses by a tie isn’t shaded.",
  ]
  expect page.texts(".shading-key.ben li:has(.full)") == ["Ben wins with no tie in the count"]
  expect page.texts(".shading-key.ben li:has(.pale)") == ["Ben wins, but the count settles a tie"]
  page.click(".standing .ben input")
  expect page.count(".shading-key") == 0
}

test "a win by a tie for first is pale, and a loss by one is unshaded" {
  set_time_limit(120s)
  page = counted("approval")
  (full, pale) = shaded(page, "ada")
  expect (full.size, pale.size) == (591, 301)
  expect pale.has((40, 35)) and full.has((35, 40)) and not (full + pale).has((30, 30))

  (cleo_full, cleo_pale) = shaded(page, "cleo")
  expect (cleo_full.size, cleo_pale.size) == (1588, 0) and not cleo_full.has((50, 30))
}

test "a tie between two others over who's dropped makes a win pale" {
  set_time_limit(120s)
  (full, pale) = shaded(counted("runoff"), "ada")
  expect (full.size, pale.size) == (368, 75) and pale.has((32, 47))
}

test "a candidate who can only win by a tie isn't told that they can't win" {
  set_time_limit(120s)

  // Everyone approves of Ben, so the best that Ada can do is to tie.
  page = finale("/?map=60_0.79_50.40_0.0.out_0.0.out_0.0.out")
  page.show(:approval)
  (full, pale) = shaded(page, "ada")
  expect full.is_empty() and pale.has((50, 40)) and page.count(".map-note") == 0
}

test "a draw alone doesn't make a spot pale, and a change of club redraws the shading" {
  set_time_limit(120s)
  page = finale("{three}&club=10.40_10.40_55.40_90.40")
  page.show(:head_to_head)
  (full, pale) = shaded(page, "ben")
  expect (full.size, pale.size) == (1961, 0) and full.has((60, 40)) and not full.has((10, 40))

  page.set_editing(true)
  page.drag_member("Zoe", 60, 60)  // She's at home.
  expect spots(page, "full") == full
  page.press("Bring Zoe back")
  expect page.count(".winning-ground") == 0
  wait(1s)
  page.tab.press_in(page.handle_of("Zoe"), "left")
  expect page.count(".winning-ground") == 0
  wait(1s)
  page.press("Committee")
  expect page.count(".winning-ground") == 0
  wait(1s)
  expect spots(page, "full") != full
}
