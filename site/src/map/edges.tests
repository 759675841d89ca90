// A candidate on the map's edge hangs over it, and so does their tag.
import test_tabs
import ../reader { Section, on_a_phone }

with test_tabs

fn covers_caption(page: Section) -> Bool {
  caption = page.tab.bounding_box(page.find("figcaption"))
  page.tab.bounding_boxes(page.find(":is(.token, .token *)")).any(it => it.overlaps(caption))
}

test "a spoiler on the bottom edge leaves all of a caption clear" {
  set_time_limit(120s)
  page = on_a_phone("plurality", "/", each(390, 320))
  page.click(".skip")
  pace = page.tab.bounding_box(page.find(".sheet")).width / 100.0
  page.press_along(:finger, page.find(".token.cleo"), [(0.0, 11.0 * pace)])
  page.tab.tap(page.find(".member[transform^='translate(12 19)']"))
  expect page.place_of("cleo") == (68.0, 80.0) and page.texts(".token.cleo .tag") == ["Spoiler"]
  expect page.texts(".total") == ["20 votes", "19 votes", "6 votes"]
  expect page.texts("figcaption")[0].starts_with(
    "Farid’s ranking, in paces: Ada 28.02, Ben 60.44, Cleo 82.81. If Farid stayed home"
  )
  expect not covers_caption(page)
}
