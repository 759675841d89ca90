// A candidate on the map's edge hangs over it, and so does their tag.
import random
import test_tabs { BoundingBox, css }
import ../reader { Section, dot_at, finale, first_screen, is_inside, on_a_phone }

with test_tabs

fn covers_caption(page: Section) -> Bool {
  caption = page.tab.bounding_box(page.find("figcaption"))
  page.tab.bounding_boxes(page.find(":is(.token, .token *)")).any(it => it.overlaps(caption))
}

test "a spoiler on the bottom edge leaves all of a caption clear" {
  set_time_limit(120s)
  page = on_a_phone("plurality", "/", each(390, 320))
  page.click(".skip")
  pace = page.tab.bounding_box(page.find(".sheet")).width / 100.0
  page.press_along(:finger, page.find(".token.cleo"), [(0.0, 11.0 * pace)])
  page.tab.tap(page.find(dot_at(12, 19)))
  expect page.place_of("cleo") == (68.0, 80.0) and page.texts(".token.cleo .tag") == ["Spoiler"]
  expect page.texts(".total") == ["20 votes", "19 votes", "6 votes"]
  expect page.caption().starts_with(
    "Farid’s ranking, in paces: Ada 28.02, Ben 60.44, Cleo 82.81. If Farid stayed home"
  )
  expect not covers_caption(page)
}

// The narrowest, a phone on its side, the largest map in each layout, and some that are drawn.
fn windows() -> List<(Int, Int)> {
  var dice = random.new(5)
  drawn = List.filled_by(4, _ => (dice.between(320, 1400), dice.between(320, 1200)))
  [(320, 640), (390, 800), (844, 390), (895, 1600), (1920, 1200)] + drawn
}

fn expect_all_readable(page: Section, width: Int) {
  expect not covers_caption(page)
  column = BoundingBox { x: 0.0, y: -1.0e6, width: F64(width), height: 2.0e6 }
  for box in page.tab.bounding_boxes(page.find(":is(.token, .token .tag)")) {
    expect is_inside(box, column)
  }
}

test "on every map, in any window, candidates on the bottom edge are clear of the caption" {
  set_time_limit(240s)
  top = first_screen()
  top.use_tall_window()
  pages = top.every_map()
  for page in pages {
    page.tab.hover(page.find("figcaption"))
    for (name, x) in [("ada", 0), ("ben", 50), ("cleo", 100)] { page.drag(name, x, 80) }
  }

  for (width, height) in windows() {
    top.tab.resize(width, height)
    for page in pages { expect_all_readable(page, width) }
  }
}

const rim: List<(Int, Int)> = [(0, 0), (100, 0), (1, 40), (99, 40), (0, 80), (50, 80), (100, 80)]

test "all round the map, in any window, a spoiler's tag is whole, and clear of the caption" {
  set_time_limit(240s)
  (x, y) = rim[each(0..rim.size)]

  // Ada has three votes to two each, and Cleo's voters would rather have Ben than her.
  (ada, cleo) = (if y == 0 { "50.70" } else { "50.10" }, "{x}.{y}")
  club = [ada, ada, ada, "50.40", "50.40", cleo, cleo].join("_")
  page = finale("/?map=25_{ada}_50.40_{cleo}_0.0.out_0.0.out&club={club}")
  expect page.texts(".token.cleo .tag") == ["Spoiler"]
  for (width, height) in windows() {
    page.tab.resize(width, height)
    expect_all_readable(page, width)
    expect not page.tab.overflows_horizontally(css("html"))
  }
}
