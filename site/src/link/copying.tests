// A copied link opens the same map for a friend.
import test_tabs
import ../reader { editing, finale }

with test_tabs

test "a copied link opens the same map" {
  page = finale("/")
  page.tab.press_in(page.find(".token.ada"), "shift+down")
  page.click(".standing .cleo input")
  page.click(".share")
  link = page.copied_address()
  expect link == "/?map=25_68.16_82.62_18.44.out_10.25_26.61#all"

  friend = finale(link)
  expect friend.place_of("ada") == (68.0, 16.0) and friend.count(".token") == 4
  expect friend.texts(".outcome") == page.texts(".outcome")
  expect friend.tab.bounding_box(friend.find("h2")).y < 400.0
}

test "a link keeps where a member at home stands, though that changes no figure" {
  set_time_limit(120s)
  page = editing("/")
  page.select("Luis")
  page.press("Send Luis home")
  page.drag_member("Fiona", 14, 57)
  page.click(".standing .dev input")
  figures = page.texts(":is(.outcome, .findings)")
  page.drag_member("Luis", 0, 0)
  expect page.texts(":is(.outcome, .findings)") == figures

  friend = finale(page.copy_link())
  expect friend.texts(":is(.outcome, .findings)") == figures
  expect friend.members_at(14, 57) == 1 and friend.count(".token.dev") == 0
  friend.set_editing(true)
  friend.select("Luis (at home)")
  friend.press("Bring Luis back")
  expect friend.members_at(0, 0) == 1 and friend.count(".at-home") == 0
}

test "a link's reach is counted and copied, until Reset takes the link out of the address" {
  link = "/?map=40_68.11_82.62_18.44_10.25_26.61#all"
  page = finale(link)
  expect page.totals(:approval) == [22, 23, 25, 15, 22]
  expect page.texts("h3") == ["Cleo is president"]
  page.press("Copy a link to this map")
  expect page.copied_address() == link and page.tab.is_visible("The link is copied.")

  page.click(".reset")
  expect page.texts(".reach span") == ["Reach: 25 paces"]
  expect page.totals(:approval) == [10, 6, 10, 12, 7] and page.texts("h3") == ["Dev is president"]
  expect page.tab.address() == "/#all"
}
