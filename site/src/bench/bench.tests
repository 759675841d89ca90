// Withdrawing candidates, and picking a round or a match.
import test_tabs
import ../reader { Section, counted, finale, first_screen }

with test_tabs

test "any chapter can be cut down to one candidate, who can't withdraw, and then reset" {
  set_time_limit(120s)
  top = first_screen()
  for method in Method.all {
    page = top.chapter(method)
    page.click(".skip")
    names = ["ada", "cleo", "dev"].filter(name => page.count(".token.{name}") == 1)
    for name in names { page.click(".standing .{name} input") }
    expect page.texts(".verdict") == ["Ben wins unopposed."]
    expect page.tab.is_disabled(page.find(".standing .ben input"))
    page.click(".reset")
    expect page.count(".token") == names.size + 1
  }
}

test "the map falls back to the last round when the chosen one is no longer held" {
  page = counted("runoff")
  page.click(".splits button:nth-child(3)")
  page.click(".standing .cleo input")
  expect page.texts(".splits [aria-pressed=true]") == ["Round 2 Ada 20 Ben 25"]
}

test "the match that's picked stays picked when somebody else withdraws" {
  page = counted("head_to_head")
  page.press("Ada 28 Dev 17")
  page.click(".standing .ben input")
  expect page.texts(".splits [aria-pressed=true]") == ["Ada 28 Dev 17"]
}

fn expect_picked_or_first(page: Section, picked: Text) {
  offered = page.texts(".splits button")
  expect page.texts(".splits [aria-pressed=true]")
    == [if offered.has(picked) { picked } else { offered[0] }]
}

test "what's showing is what was picked, or else the first, whatever else is changed" {
  set_time_limit(120s)
  page = finale("/")
  page.show(:head_to_head)
  picked = page.texts(".splits button")[each(1, 5, 9)]
  page.press(picked)
  for box in Name.all.flat_map(it => List.filled(2, ".standing .{it.name} input")) {
    page.click(box)
    expect_picked_or_first(page, picked)
  }

  for method in [Method.runoff, :head_to_head] {
    page.show(method)
    expect_picked_or_first(page, picked)
  }
}
