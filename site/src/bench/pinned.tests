// The map is pinned while the rest of the bench scrolls.
import test_tabs { open_tab }
import ../reader { Section }

with test_tabs

fn opened(id: Str, width: Int, height: Int) -> Section {
  page = Section { tab: open_tab("/"), id }
  page.tab.resize(width, height)
  page
}

// Scrolls until the element is this far from the top of the window.
fn scroll(page: Section, selector: Str, y: F64) {
  page.tab.hover(page.find(selector))
  page.tab.scroll_by(page.find(selector), 0.0, page.tab.bounding_box(page.find(selector)).y - y)
}

fn is_in_sight(page: Section, selector: Str) -> Bool {
  box = page.tab.bounding_box(page.find(selector))
  box.y > -1.0 and not box.overlaps(page.tab.bounding_box(page.find(".opinion-map")))
}

test "on a phone, the answer to a guess isn't under the map" {
  page = opened("plurality", 390, 750)
  scroll(page, ".choices", 350.0)
  page.click(".choice.ben")
  expect is_in_sight(page, ".feedback")
}

test "in a narrow window, the focus doesn't go under the map" {
  page = opened("all", 800, 900)
  scroll(page, ".verdict", 520.0)
  page.tab.press_in(page.find(".spoiler button"), "shift+tab")
  expect is_in_sight(page, ".check:focus")
}
