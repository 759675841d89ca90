// If the browser won't copy a link, its notice is the only way to keep the map.
import random
import test_tabs { BoundingBox, css, wait }
import ../reader { Section, address_of, finale, is_inside }
import ../rules/club
import ./copying { Copier }

type Refusing {}

Refusing is Copier {
  fn copy_text(self, _text: Str) -> Copier.copy_text { :refused }
}

with test_tabs, Copier = Refusing {}

// Presses the button, and reads the link in the notice that comes.
fn refused_link(page: Section) -> Text {
  page.tab.press_in(page.find(".share"), "enter")
  wait(1s)
  notice = page.tab.texts(css(".toast:last-child span"))[0]
  notice.strip_prefix("This browser wouldn’t copy it. The link is ") else panic("it was refused")
}

fn expect_in_window(page: Section, width: Int, height: Int) {
  whole = BoundingBox { x: 0.0, y: 0.0, width: F64(width), height: F64(height) }
  for part in page.tab.bounding_boxes(css(".toast:last-child > *")) {
    expect is_inside(part, whole)
  }

  expect not page.tab.overflows_horizontally(css(".toast, .toast > *"))
}

test "a link that couldn't be copied shows whole, opens the same map, and can be closed" {
  set_time_limit(120s)
  width = each(320, 390, 1280)
  page = finale("/")
  page.tab.resize(width, 640)
  page.press("Two camps")
  link = refused_link(page)
  expect link.ends_with("_93.32#all")
  expect_in_window(page, width, 640)
  page.tab.click("Dismiss")
  wait(1s)
  expect page.tab.count(css(".toast")) == 0

  friend = finale(address_of(link))
  expect friend.texts(".outcome") == page.texts(".outcome") and refused_link(friend) == link
}

// A link with every figure as long as it can be, and with so many members at home.
fn long_address(at_home: Size) -> Text {
  seats = List.filled_by(club.size, i => "100.80{if i < at_home { ".home" } else { "" }}")
  "/?map=60_100.80_100.80.out_100.80.out_100.80.out_100.80.out&club={seats.join("_")}"
}

const addresses: List<Text> = ["/", long_address(0), long_address(club.size - 1)]

test "the newest notice and its × are in any window, for any link, however many came before" {
  set_time_limit(120s)
  var dice = random.new(4)
  page = finale(addresses[each(0..addresses.size)])
  drawn = List.filled_by(5, _ => (dice.between(320, 1920), dice.between(320, 1080)))
  for (width, height) in [(320, 568), (568, 320), (320, 320)] + drawn {
    page.tab.resize(width, height)
    _ = refused_link(page)
    expect_in_window(page, width, height)
  }

  for left in reverse 0..8 {
    page.tab.click(css(".toast:last-child button"))
    wait(1s)
    expect page.tab.count(css(".toast")) == left
  }
}
