// The map is pinned while the rest of the bench scrolls.
import test_tabs
import ../reader { Section, finale, section }
import ../rules/method { Method }

with test_tabs

fn opened(id: Str, width: Int, height: Int) -> Section {
  page = section(id)
  page.tab.resize(width, height)
  page
}

// Scrolls until the element is this far from the top of the window.
fn scroll(page: Section, selector: Str, y: F64) {
  page.tab.hover(page.find(selector))
  page.tab.scroll_by(page.find(selector), 0.0, page.tab.bounding_box(page.find(selector)).y - y)
}

fn is_in_sight(page: Section, selector: Str) -> Bool {
  box = page.tab.bounding_box(page.find(selector))
  box.y > -1.0 and not box.overlaps(page.tab.bounding_box(page.find(".opinion-map")))
}

test "on a phone, the answer to a guess isn't under the map" {
  page = opened("plurality", 390, 750)
  scroll(page, ".choices", 350.0)
  page.click(".choice.ben")
  expect is_in_sight(page, ".feedback")
}

test "in a narrow window, the focus doesn't go under the map" {
  page = opened("all", 800, 900)
  scroll(page, ".verdict", 520.0)
  page.tab.press_in(page.find(".spoiler button"), "shift+tab")
  expect is_in_sight(page, ".check:focus")
}

const windows: List<(Int, Int)> = [(360, 640), (800, 900), (1280, 800)]

test "every chapter's result is in sight after the guess, in any window" {
  set_time_limit(120s)
  (width, height) = windows[each(0..windows.size)]
  top = opened("top", width, height)
  for i, method in Method.all {
    page = top.chapter(method)
    scroll(page, ".choices", 20.0 + 80.0 * F64(i))
    page.click(if i % 2 == 0 { ".choice.ada" } else { ".skip" })
    expect is_in_sight(page, ".findings > header")
  }
}

test "every control is in sight when Tab or Shift+Tab reaches it, in any window" {
  set_time_limit(120s)
  (width, height) = windows[each(0..windows.size)]
  page = opened("runoff", width, height)
  page.click(".skip")
  (first, last) = (".standing .ada input", ".spoiler:not(:has(~ .spoiler)) button")
  page.tab.focus(page.find(first))
  for (key, end) in [("tab", last), ("shift+tab", first)] {
    while not page.tab.is_focused(page.find(end)) {
      page.tab.press(key)
      expect is_in_sight(page, ":focus")
    }
  }
}

test "the map holds still when a drag solves the puzzle under it" {
  page = opened("head_to_head", 1280, 800)
  page.click(".skip")
  scroll(page, ".findings > :last-child > :last-child", 450.0)
  page.pick_up("dev")
  before = page.tab.bounding_box(page.find(".sheet"))
  page.point_at(71, 41)
  expect page.tab.bounding_box(page.find(".sheet")) == before and page.count(".solved") == 1
}

test "while a candidate is held, nothing that comes or goes under the map moves it" {
  set_time_limit(120s)
  top = opened("top", each(900, 1280), 800)
  tab = top.tab
  for method in Method.all {
    page = top.chapter(method)
    page.click(".skip")

    // The map rests on the foot of its column, where its own height matters.
    room =
      tab.bounding_box(page.find(".bench")).height - tab.bounding_box(page.find(".pinned")).height
    scroll(page, ".bench", -room - 20.0)
    page.pick_up("cleo")
    before = tab.bounding_box(page.find(".sheet"))
    for control in [".puzzle button", ".scouting .ada", ".scouting .ada", ".reset"] {
      tab.fire_event(page.find(control), "click")
      expect tab.bounding_box(page.find(".sheet")) == before
    }

    tab.pointer_up()
  }
}

test "a press that ends outside the bench doesn't leave its height held" {
  page = opened("all", 1280, 800)
  page.tab.hover(page.find(".verdict"))
  page.tab.pointer_down()
  page.point_at(-5, 10)
  page.tab.pointer_up()
  before = page.tab.bounding_box(page.find(".bench")).height
  for name in ["ada", "ben", "cleo"] {
    page.tab.press_in(page.find(".standing .{name} input"), "space")
  }

  expect page.tab.bounding_box(page.find(".bench")).height < before
}

test "the longest ballot doesn't push what's under the map" {
  page = finale("/?map=60_5.5_45.5_5.75_35.70_50.5")
  page.show(:approval)
  for width in [360, 500, 800, 900, 1100, 1280] {
    page.tab.resize(width, 800)
    page.tab.focus(page.find(".token.esme"))
    before = page.tab.bounding_box(page.find("figcaption")).height
    page.tab.press("tab")
    expect page.caption().contains("Approves of Ada, Ben, Cleo, Dev and Esme.")
    expect page.tab.bounding_box(page.find("figcaption")).height.round() == before.round()
  }
}

// Hamish has a long name, five distances to three decimals, and the casting vote.
const longest_caption =
  "/?map=60_82.15_32.79_9.38_99.17_30.56&club=0.5_5.5.home_5.5.home_5.5.home_84.71"

test "the longest caption shows in full, in the room that's kept for it, in any window" {
  set_time_limit(120s)
  page = finale(longest_caption)
  page.show(:approval)

  // These include the narrowest window for each number of lines.
  for width in [320, 360, 376, 390, 430, 518, 670, 896, 1024, 1280] {
    page.tab.resize(width, 700)
    page.tab.focus(page.find(".token.esme"))
    before = page.tab.bounding_boxes(page.find(":is(.sheet, figcaption)"))
    for key in "tab home right right right right".words() { page.tab.press(key) }
    expect page.caption().ends_with(
      "Cleo 81.939. Approves of Ada, Ben, Dev and Esme. If Hamish stayed home, Cleo would win instead of Esme. That count has a tie, which the alphabet settles. The arrow keys pick another member."
    )
    after = page.tab.bounding_boxes(page.find(":is(.sheet, figcaption)"))
    expect after.map(it => it.height.round()) == before.map(it => it.height.round())
    expect not page.tab.overflows_horizontally(page.find("figcaption"))
  }
}

test "the map holds still as a caption comes and goes, when it rests on the foot of its column" {
  set_time_limit(120s)
  page = finale(longest_caption)
  page.tab.resize(each(900, 1280), 800)
  page.show(:approval)
  boxes = page.tab.bounding_boxes(page.find(":is(.bench, .pinned)"))
  scroll(page, ".bench", boxes[1].height - boxes[0].height + 10.0)
  page.point_at(60, 60)
  before = page.tab.bounding_box(page.find(".sheet"))
  for (x, name) in [(84, "Hamish"), (60, "Each dot"), (84, "Hamish")] {
    page.point_at(x, 71)
    expect page.caption().starts_with(name)
    expect page.tab.bounding_box(page.find(".sheet")) == before
  }
}

test "the map holds still during a drag, while the prose beside it shrinks" {
  page = finale("/")
  page.tab.hover(page.find(".disagreement:last-of-type"))
  page.pick_up("esme")
  before = page.tab.bounding_box(page.find(".sheet"))
  page.point_at(34, 48)
  expect page.count(".disagreement") == 0
  expect page.tab.bounding_box(page.find(".sheet")) == before
}
