// What a caption says would happen if its member stayed home. The figures here are the owner's.
import test_tabs { open_tab }
import ../reader { Section, counted, finale, three }
import ../rules/method { Method }

with test_tabs

fn caption(page: Section) -> Text { page.texts("figcaption")[0] }

fn farid(page: Section) -> Text {
  page.point_at(12, 19)
  caption(page)
}

// This needs the last map's switch to be on.
fn caption_of(page: Section, member: Str) -> Text {
  page.tab.hover(page.handle_of(member))
  caption(page)
}

test "a chapter's caption says who would win, and the first screen's doesn't" {
  page = counted("plurality")
  expect farid(page)
    == "Farid’s ranking, in paces: Ada 28.02, Ben 60.44, Cleo 75.07. If Farid stayed home, Ada would still win."
  expect page.texts(".total") == ["20 votes", "18 votes", "7 votes"]
  expect farid(Section { ..page, id: "top" })
    == "Farid’s ranking, in paces: Ada 20.00, Ben 66.71, Cleo 70.21."
}

test "the keyboard gets the answer too, after the approvals" {
  page = counted("approval")
  page.tab.press_in(page.find(".token.cleo"), "tab")
  expect caption(page)
    == "Farid’s ranking, in paces: Cleo 27.59, Ada 39.05, Ben 69.46. Approves of nobody. If Farid stayed home, Cleo would still win. The arrow keys pick another member."
}

test "once Fiona has moved, Milo decides the points, and sending him home bears that out" {
  set_time_limit(120s)
  page = finale("/")
  page.show(:points)
  page.point_at(46, 70)
  expect caption(page).ends_with(". If Milo stayed home, Cleo would still win.")
  page.tab.click("Edit the club")
  page.drag_member("Fiona", 14, 57)
  expect caption_of(page, "Milo")
    .contains(". If Milo stayed home, Cleo would win instead of Esme. Drag")
  expect caption_of(page, "Farid").contains(". If Farid stayed home, Esme would still win. Drag")
  page.show(:plurality)
  expect caption_of(page, "Milo").contains(". If Milo stayed home, Ada would still win. Drag")

  page.show(:points)
  page.tab.type("Member to edit", "Milo")
  page.press("Send Milo home")
  expect page.totals(:points) == [94, 92, 98, 59, 97] and page.texts("h3") == ["Cleo is president"]
  expect caption_of(page, "Milo")
    == "Milo is at home, and casts no ballot. Drag any member to move them."
}

test "the answer is for the whole runoff, whichever round is picked" {
  page = finale("/")
  page.show(:runoff)
  page.click(".splits button:nth-child({each(1, 4)})")
  expect farid(page).contains(". If Farid stayed home, Ben would still win.")
}

test "of three members on one spot, only the one who's picked stays home" {
  page = finale("{three}&club=10.40_10.40_10.40_55.40")
  expect page.totals(:plurality) == [3, 1, 0]
  page.tab.click("Edit the club")
  page.tab.type("Member to edit", "Fiona")
  expect caption(page).contains(". If Fiona stayed home, Ada would still win. Drag")
}

test "the only voter can't stay home, under any method" {
  page = finale("{three}&club=60.40")
  for method in Method.all {
    page.show(method)
    page.point_at(60, 40)
    approvals = if method == :approval { " Approves of Ben and Cleo." } else { "" }
    expect caption(page)
      == "Farid’s ranking, in paces: Ben 10.00, Cleo 20.00, Ada 40.00.{approvals} Farid is the only voter, and can’t stay home."
  }
}
