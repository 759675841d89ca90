// What a caption says would happen if its member stayed home.
import test_tabs { wait }
import ../essay/setups
import ../reader { Section, counted, dot_at, editing, finale, first_screen, three }
import ../rules/method { Method }
import ../rules/teller { Teller }
import ../words/minutes

with test_tabs

fn farid(page: Section) -> Text {
  page.point_at(12, 19)
  page.caption()
}

// This needs the last map's switch to be on.
fn caption_of(page: Section, member: Str) -> Text {
  page.tab.hover(page.handle_of(member))
  page.caption()
}

test "a chapter's caption says who would win, and the first screen's doesn't" {
  page = counted("plurality")
  expect farid(page)
    == "Farid’s ranking, in paces: Ada 28.02, Ben 60.44, Cleo 75.07. If Farid stayed home, Ada would still win."
  expect page.texts(".total") == ["20 votes", "18 votes", "7 votes"]
  expect farid(page.other("top")) == "Farid’s ranking, in paces: Ada 20.00, Ben 66.71, Cleo 70.21."
}

test "the keyboard gets the answer too, after the approvals" {
  page = counted("approval")
  page.tab.press_in(page.find(".token.cleo"), "tab")
  expect page.caption()
    == "Farid’s ranking, in paces: Cleo 27.59, Ada 39.05, Ben 69.46. Approves of nobody. If Farid stayed home, Cleo would still win. The arrow keys pick another member."
}

test "once Fiona has moved, Milo decides the points, and sending him home bears that out" {
  set_time_limit(120s)
  page = finale("/")
  page.show(:points)
  page.point_at(46, 70)
  expect page.caption().ends_with(". If Milo stayed home, Cleo would still win.")
  page.set_editing(true)
  page.drag_member("Fiona", 14, 57)
  expect caption_of(page, "Milo")
    .contains(". If Milo stayed home, Cleo would win instead of Esme. Drag")
  expect caption_of(page, "Farid").contains(". If Farid stayed home, Esme would still win. Drag")
  page.show(:plurality)
  expect caption_of(page, "Milo").contains(". If Milo stayed home, Ada would still win. Drag")

  page.show(:points)
  page.select("Milo")
  page.press("Send Milo home")
  expect page.totals(:points) == [94, 92, 98, 59, 97] and page.texts("h3") == ["Cleo is president"]
  expect caption_of(page, "Milo")
    == "Milo is at home, and casts no ballot. Drag any member to move them."
}

test "the answer is for the whole runoff, whichever round is picked" {
  page = finale("/")
  page.show(:runoff)
  page.click(".splits button:nth-child({each(1, 4)})")
  expect farid(page).contains(". If Farid stayed home, Ben would still win.")
}

test "of three members on one spot, only the one who's picked stays home" {
  page = finale("{three}&club=10.40_10.40_10.40_55.40")
  expect page.totals(:plurality) == [3, 1, 0]
  page.set_editing(true)
  page.select("Fiona")
  expect page.caption().contains(". If Fiona stayed home, Ada would still win. Drag")
}

test "the only voter can't stay home, under any method" {
  page = finale("{three}&club=60.40")
  for method in Method.all {
    page.show(method)
    page.point_at(60, 40)
    approvals = if method == :approval { " Approves of Ben and Cleo." } else { "" }
    expect page.caption()
      == "Farid’s ranking, in paces: Ben 10.00, Cleo 20.00, Ada 40.00.{approvals} Farid is the only voter, and can’t stay home."
  }
}

test "a finger gets the answer in every chapter, for that chapter's method" {
  set_time_limit(120s)
  top = first_screen()
  top.tab.resize(390, 800)
  for method in Method.all {
    page = top.chapter(method)
    page.tab.tap(page.find(if method == :points { ".choice.ada" } else { ".skip" }))
    page.tab.tap(page.find(dot_at(12, 19)))
    by_hand = Teller(setups.introducing(method).election())
    expect page.caption().ends_with(". {minutes.if_home(by_hand, method, "Farid", 0)}")
  }
}

test "the answer is for all the matches, whichever is picked, and for a candidate with none" {
  page = finale("{three}&club=10.40_55.40_55.40_90.40")
  page.show(:head_to_head)
  page.click(".splits button:nth-child(2)")
  page.point_at(10, 40)
  expect page.count(".token.ben.sitting-out") == 1
  expect page.caption().ends_with(". If Farid stayed home, Ben would still win.")
  for name in ["ada", "ben"] { page.click(".standing .{name} input") }
  page.point_at(10, 40)
  expect page.caption().ends_with(". If Farid stayed home, Cleo would still win.")
}

// Farid and Fiona are nearest to Cleo, and Gita to Ben.
const three_voters = "{three}&club=80.20_80.60_50.60"

// All that follows Farid's ballot.
fn answer(page: Section) -> Text {
  rest = page.caption().cut_text(" If Farid stayed home, ").1 else panic("it has an answer")
  rest.replace(" Drag any member to move them.", "")
}

const tie = "That count has a tie, which the alphabet settles."

test "the answer follows a candidate or a member who's being dragged" {
  set_time_limit(120s)
  page = editing(three_voters)
  expect answer(page) == "Ben would win instead of Cleo. {tie}"
  page.pick_up("ben")
  page.point_at(5, 5)

  // Gita is as near to Ada as to Cleo, so her vote goes to Ada.
  expect answer(page) == "Ada would win instead of Cleo. {tie}"
  page.tab.press("escape")
  page.tab.pointer_up()
  expect answer(page) == "Ben would win instead of Cleo. {tie}"

  page.pick_up_member("Farid")
  page.point_at(50, 10)
  expect answer(page) == "Ben would still win. {tie}"
}

test "the answer follows the reach, who's standing and who else is at home" {
  set_time_limit(120s)
  page = editing(three_voters)
  page.show(:approval)
  expect answer(page) == "Ben would win instead of Cleo. {tie}"
  page.tab.type(page.find(".reach input"), "40")
  expect answer(page) == "Ben would still win. {tie}"
  page.click(".standing .ben input")
  expect answer(page) == "Cleo would still win."
  page.select("Fiona")
  page.press("Send Fiona home")
  page.select("Farid")
  expect answer(page) == "Ada would win instead of Cleo. {tie}"
}

fn tallies_shades_and_link(page: Section) -> List<Text> {
  page.texts(":is(.outcome, .findings, .turnout, .headcount)") + [
    "{page.count(".at-home")} at home",
    page.attribute(".winning-ground .full", "d"),
    page.attribute(".winning-ground .pale", "d"),
    page.copy_link(),
  ]
}

test "reading captions sends nobody home, and changes no tally, shade or link" {
  set_time_limit(120s)
  page = finale("{three}&club=80.20_80.60_50.60_10.10")
  page.click(".scouting .ben")
  wait(2s)
  before = tallies_shades_and_link(page)
  page.tab.press_in(page.find(".token.cleo"), "tab")
  for _ in 0..4 {
    expect page.caption().contains("stayed home")
    page.tab.press("right")
  }

  page.point_at(80, 20)
  expect answer(page) == "Ada would win instead of Cleo. {tie}"
  expect tallies_shades_and_link(page) == before
}
