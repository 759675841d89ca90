import test_tabs
import ../reader { Section, counted, finale, first_screen }

with test_tabs

test "a spoiler is named, and withdrawing her gives the recount that was promised" {
  page = counted("plurality")
  expect page.texts(".spoiler") == [
    "Cleo is a spoiler. Recount without Cleo, and Ben wins instead of Ada, with 24 votes to Ada’s 21. Withdraw Cleo",
  ]
  expect page.count(".token .tag") == 1 and page.count(".token.cleo .tag") == 1
  page.press("Withdraw Cleo")
  expect page.texts(".total") == ["21 votes", "24 votes"] and page.count(".token.cleo") == 0
  expect page.count(".spoiler") == 0
  page.press("Bring Cleo back")
  expect page.texts("h3") == ["Ada is president"] and page.tab.is_disabled(page.find(".reset"))
}

test "any chapter can be cut down to one candidate, who can't withdraw, and then reset" {
  set_time_limit(120s)
  top = first_screen()
  for method in Method.all {
    page = top.chapter(method)
    page.click(".skip")
    names = ["ada", "cleo", "dev"].filter(name => page.count(".token.{name}") == 1)
    for name in names { page.click(".standing .{name} input") }
    expect page.texts(".verdict") == ["Ben wins unopposed."]
    expect page.tab.is_disabled(page.find(".standing .ben input"))
    page.click(".reset")
    expect page.count(".token") == names.size + 1
  }
}

test "the map falls back to the last round when the chosen one is no longer held" {
  page = counted("runoff")
  page.click(".splits button:nth-child(3)")
  page.click(".standing .cleo input")
  expect page.texts(".splits [aria-pressed=true]") == ["Round 2 Ada 20 Ben 25"]
}

test "the match that's picked stays picked when somebody else withdraws" {
  page = counted("head_to_head")
  page.press("Ada 28 Dev 17")
  page.click(".standing .ben input")
  expect page.texts(".splits [aria-pressed=true]") == ["Ada 28 Dev 17"]
}

fn expect_picked_or_first(page: Section, picked: Text) {
  offered = page.texts(".splits button")
  expect page.texts(".splits [aria-pressed=true]")
    == [if offered.has(picked) { picked } else { offered[0] }]
}

test "what's showing is what was picked, or else the first, whatever else is changed" {
  set_time_limit(120s)
  page = finale("/")
  page.show(:head_to_head)
  picked = page.texts(".splits button")[each(1, 5, 9)]
  page.press(picked)
  for box in Name.all.flat_map(it => List.filled(2, ".standing .{it.name} input")) {
    page.click(box)
    expect_picked_or_first(page, picked)
  }

  for method in [Method.runoff, :head_to_head] {
    page.show(method)
    expect_picked_or_first(page, picked)
  }
}

test "two candidates on the same spot tie on every ballot, and the page says so" {
  page = counted("plurality")
  page.drag("cleo", 70, 36)
  expect page.texts(".total") == ["21 votes", "24 votes", "0 votes"]
  expect page.texts(".tie") == [
    "Tied ballot 45 members are each exactly as near to one candidate as to another. The club’s rule favors the name that comes earlier in the alphabet, so that one is ranked higher.",
  ]
}

test "a chapter explains its disagreements with the methods before it, until they agree" {
  page = counted("runoff")
  expect page.texts(".comparison p") == [
    "Plurality would elect Ada. Plurality reads only first choices, where Ada has 16 and Ben has 14. "
      + "In the runoff, the ballots that are passed on add 11 votes for Ben and 4 for Ada, so it ends 25 to 20.",
  ]
  page.click(".standing .dev input")
  expect page.texts(".comparison p") == ["Plurality would elect Ben too."]
}

test "methods that elect the same rival share a paragraph" {
  expect counted("head_to_head").texts(".disagreement strong") == [
    "Points would elect Ada.",
    "Plurality and approval would elect Cleo.",
    "Runoff would elect Dev.",
  ]
}

test "the page says so when the recounts find no spoiler" {
  expect counted("points").texts(".spoilers p")
    == ["Nobody is a spoiler. Recount without each loser in turn, and Dev still wins."]
}

test "a tie in a method that's being compared is announced too" {
  page = finale("/?map=25_66.23_41.27_71.48_0.0.out_0.0.out")
  expect page.texts(".comparison .tie .tag") == ["Head-to-head tie"]
}

test "a tie that keeps a loser from being a spoiler is announced" {
  page = finale("/?map=25_57.16_50.12_26.44_14.38_26.67")
  expect page.texts(".spoilers p") == [
    "Nobody is a spoiler. Recount without each loser in turn, and Ada still wins.",
    "Recount tie If Dev withdraws, Ada and Cleo tie for first, with 17 votes each. The club’s rule favors the name that comes earlier in the alphabet, so Ada wins.",
  ]
}

const rule = "The club’s rule favors the name that comes earlier in the alphabet"

test "a tie that three recounts share is said once, and the count's own notice stays" {
  page = finale("/?map=25_42.11_55.35_52.25_53.62_70.32")
  page.show(:approval)
  tie = "Ben and Esme tie for first, with 20 approvals each. {rule}, so Ben wins."
  expect page.texts(".findings > .tie").has("Tie {tie}")
  expect page.texts(".spoilers .tie") == ["Recount tie If Ada, Cleo or Dev withdraws, {tie}"]
}

test "recount ties on different totals stay apart, each in the place of its first" {
  page = finale("/?map=25_75.39_57.23_22.30_61.56_76.33")
  expect page.texts(".spoilers .tie") == [
    "Recount tie If Ada or Esme withdraws, Cleo and Dev tie for first, with 14 votes each. {rule}, so Cleo wins.",
    "Recount tie If Ben withdraws, Cleo and Dev tie for first, with 15 votes each. {rule}, so Cleo wins.",
  ]
}

test "the alphabet doesn't pick a leader in a round that elects nobody" {
  page = finale("/?map=25_57.16_50.12_26.44_14.38.out_26.67")
  page.show(:runoff)
  expect page.texts(".splits button:first-child .name:not(.behind)") == ["Ada 17", "Cleo 17"]
}

fn explanation_against(page: Section, heading: Str) -> Text {
  page.texts(".disagreement").first_where(it => it.contains(heading))
    else panic("that disagreement is shown")
}

test "an explanation gives both gains in points, and then the totals" {
  page = finale("/")
  page.show(:points)
  expect explanation_against(page, "Runoff would elect Ben.").ends_with(
    "Cleo gains 54 points on Ben from 20 members, and Ben gains 47 points on Cleo from 25 members, so it ends 101 to 94."
  )
}

test "an approval tie is settled straight after its totals" {
  page = finale("/?map=25_42.11_55.35_52.25_53.62_70.32")
  page.show(:approval)
  expect explanation_against(page, "would elect Esme.").ends_with(
    "gives Ben 20 ticks to Esme’s 20. That leaves them level, so the alphabet decides. Of the 14 who would rather have Esme, 7 ticked both or neither."
  )
}
