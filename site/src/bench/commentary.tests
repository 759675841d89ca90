// The prose beside a map: its verdict, its spoilers, and why the other methods disagree.
import test_tabs
import ../reader { Section, counted, finale }

with test_tabs

test "the circle in a verdict begins with the winner, and goes on to the earliest name" {
  page = finale("/?map=25_52.37_45.41_55.38_54.45_49.45")
  page.show(:head_to_head)

  // Cleo, Dev and Esme run in a circle too.
  expect page.texts(".verdict") == [
    "Nobody beats everybody, because the majorities run in a circle: Cleo beats Ada 26–19, Ada beats Esme 28–17 and Esme beats Cleo 24–21. Cleo is elected with 3 wins out of 4. Cleo loses 21–24 to Esme.",
  ]
}

test "the circle begins with a winner whom the alphabet picked, and the tie is announced" {
  page = finale("/?map=25_49.38_51.39_52.37_51.38_52.39")
  page.show(:head_to_head)
  expect page.texts(".findings > .tie")[0]
    == "Tie Dev and Esme tie for first, with 3 wins each. The club’s rule favors the name that comes earlier in the alphabet, so Dev wins."
  expect page.texts(".verdict")[0]
    .contains("circle: Dev beats Cleo 26–19, Cleo beats Esme 28–17 and Esme beats Dev 28–17. ")
}

test "a spoiler is named, and withdrawing her gives the recount that was promised" {
  page = counted("plurality")
  expect page.texts(".spoiler") == [
    "Cleo is a spoiler. Recount without Cleo, and Ben wins instead of Ada, with 24 votes to Ada’s 21. Withdraw Cleo",
  ]
  expect page.count(".token .tag") == 1 and page.count(".token.cleo .tag") == 1
  page.press("Withdraw Cleo")
  expect page.texts(".total") == ["21 votes", "24 votes"] and page.count(".token.cleo") == 0
  expect page.count(".spoiler") == 0
  page.press("Bring Cleo back")
  expect page.texts("h3") == ["Ada is president"] and page.tab.is_disabled(page.find(".reset"))
}

test "the page says so when the recounts find no spoiler" {
  expect counted("points").texts(".spoilers p")
    == ["Nobody is a spoiler. Recount without each loser in turn, and Dev still wins."]
}

test "a chapter explains its disagreements with the methods before it, until they agree" {
  page = counted("runoff")
  expect page.texts(".comparison p") == [
    "Plurality would elect Ada. Plurality reads only first choices, where Ada has 16 and Ben has 14. "
      + "In the runoff, the ballots that are passed on add 11 votes for Ben and 4 for Ada, so it ends 25 to 20.",
  ]
  page.click(".standing .dev input")
  expect page.texts(".comparison p") == ["Plurality would elect Ben too."]
}

test "methods that elect the same rival share a paragraph" {
  expect counted("head_to_head").texts(".disagreement strong") == [
    "Points would elect Ada.",
    "Plurality and approval would elect Cleo.",
    "Runoff would elect Dev.",
  ]
}

fn explanation_against(page: Section, heading: Str) -> Text {
  page.texts(".disagreement").first_where(it => it.contains(heading))
    else panic("that disagreement is shown")
}

test "an explanation gives both gains in points, and then the totals" {
  page = finale("/")
  page.show(:points)
  expect explanation_against(page, "Runoff would elect Ben.").ends_with(
    "Cleo gains 54 points on Ben from 20 members, and Ben gains 47 points on Cleo from 25 members, so it ends 101 to 94."
  )
}

test "an approval tie is settled straight after its totals" {
  page = finale("/?map=25_42.11_55.35_52.25_53.62_70.32")
  page.show(:approval)
  expect explanation_against(page, "would elect Esme.").ends_with(
    "gives Ben 20 ticks to Esme’s 20. That leaves them level, so the alphabet decides. Of the 14 who would rather have Esme, 7 ticked both or neither."
  )
}
