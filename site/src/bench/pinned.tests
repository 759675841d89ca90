// The map is pinned while the rest of the bench scrolls.
import test_tabs { open_tab }
import ../reader { Section }
import ../rules/method { Method }

with test_tabs

fn opened(id: Str, width: Int, height: Int) -> Section {
  page = Section { tab: open_tab("/"), id }
  page.tab.resize(width, height)
  page
}

// Scrolls until the element is this far from the top of the window.
fn scroll(page: Section, selector: Str, y: F64) {
  page.tab.hover(page.find(selector))
  page.tab.scroll_by(page.find(selector), 0.0, page.tab.bounding_box(page.find(selector)).y - y)
}

fn is_in_sight(page: Section, selector: Str) -> Bool {
  box = page.tab.bounding_box(page.find(selector))
  box.y > -1.0 and not box.overlaps(page.tab.bounding_box(page.find(".opinion-map")))
}

test "on a phone, the answer to a guess isn't under the map" {
  page = opened("plurality", 390, 750)
  scroll(page, ".choices", 350.0)
  page.click(".choice.ben")
  expect is_in_sight(page, ".feedback")
}

test "in a narrow window, the focus doesn't go under the map" {
  page = opened("all", 800, 900)
  scroll(page, ".verdict", 520.0)
  page.tab.press_in(page.find(".spoiler button"), "shift+tab")
  expect is_in_sight(page, ".check:focus")
}

const windows: List<(Int, Int)> = [(360, 640), (800, 900), (1280, 800)]

test "every chapter's result is in sight after the guess, in any window" {
  set_time_limit(120s)
  (width, height) = windows[each(0..windows.size)]
  tab = opened("top", width, height).tab
  for i, method in Method.all {
    page = Section { tab, id: method.name }
    scroll(page, ".choices", 20.0 + 80.0 * F64(i))
    page.click(if i % 2 == 0 { ".choice.ada" } else { ".skip" })
    expect is_in_sight(page, ".findings > header")
  }
}

test "every control is in sight when Tab or Shift+Tab reaches it, in any window" {
  set_time_limit(120s)
  (width, height) = windows[each(0..windows.size)]
  page = opened("runoff", width, height)
  page.click(".skip")
  (first, last) = (".standing .ada input", ".spoiler:not(:has(~ .spoiler)) button")
  page.tab.focus(page.find(first))
  for (key, end) in [("tab", last), ("shift+tab", first)] {
    while not page.tab.is_focused(page.find(end)) {
      page.tab.press(key)
      expect is_in_sight(page, ":focus")
    }
  }
}
