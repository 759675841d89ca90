// How the page announces ties and draws.
import test_tabs
import ../reader { counted, finale, three }

with test_tabs

const rule = "The club’s rule favors the name that comes earlier in the alphabet"
const four_voters = "{three}&club=10.40_10.40_55.40_90.40"

test "half of four voters is no majority, and the runoff announces both of its ties" {
  page = finale(four_voters)
  expect page.totals(:plurality) == [2, 1, 1]
  expect page.texts(".verdict")
    == ["Ada wins with 2 of the 4 votes, although 2 members wanted someone else."]
  page.show(:runoff)
  expect page.texts(".findings > .tie") == [
    "Tie Ben and Cleo tie for last in round 1, with 1 vote each. {rule}, so Cleo is dropped.",
    "Tie Ada and Ben tie for first, with 2 votes each. {rule}, so Ada wins.",
  ]
}

test "two draws get one notice, and are shown as neither wins nor defeats" {
  page = finale(four_voters)
  expect page.texts(".comparison .tie .tag").count(it => it == "Head-to-head draw") == 1
  page.show(:head_to_head)
  expect page.texts(".figures") == ["Ada 2 Ben 2", "Ada 2 Cleo 2", "Ben 3 Cleo 1"]
  expect page.texts(".behind") == ["Cleo 1"]
  expect page.texts(".drawn") == ["Ada 2 Ben 2 Draw", "Ada 2 Cleo 2 Draw"]
  expect page.count(".arrow") == 1 and page.count(".arrow.ben.to-cleo") == 1
  expect page.texts(".total") == ["2 match points", "3 match points", "1 match point"]
  expect page.attribute(".ben .fill", "style") == "width: 75%;"
  expect page.texts(".outcome")[4] == "Head-to-head Ben 3 match points"
  expect page.texts(".findings p").filter(it => it.contains("half a win")) == [
    "Draw 2 matches are drawn 2–2: Ada against Ben and Ada against Cleo. A draw is half a win for each, and the alphabet doesn’t settle it. To keep whole numbers, this count is in match points: 2 for a win and 1 for a draw. The highest total wins, and then the alphabet.",
  ]
  expect page.texts(".spoiler") == [
    "Cleo is a spoiler. Recount without Cleo, and Ada wins instead of Ben, with 1 match point to Ben’s 1. In that recount, Ada and Ben tie for first, with 1 match point each. {rule}, so Ada wins. Withdraw Cleo",
  ]
  page.click(".standing .ada input")
  expect page.texts(".total") == ["1 win", "0 wins"] and page.count(".findings > .tie") == 0
}

test "two candidates on the same spot tie on every ballot, and the page says so" {
  page = counted("plurality")
  page.drag("cleo", 70, 36)
  expect page.texts(".total") == ["21 votes", "24 votes", "0 votes"]
  expect page.texts(".tie") == [
    "Tied ballot 45 members are each exactly as near to one candidate as to another. The club’s rule favors the name that comes earlier in the alphabet, so that one is ranked higher.",
  ]
}

test "a tie in a method that's being compared is announced too" {
  page = finale("/?map=25_66.23_41.27_71.48_0.0.out_0.0.out")
  expect page.texts(".comparison .tie .tag") == ["Head-to-head tie"]
}

test "a tie that keeps a loser from being a spoiler is announced" {
  page = finale("/?map=25_57.16_50.12_26.44_14.38_26.67")
  expect page.texts(".spoilers p") == [
    "Nobody is a spoiler. Recount without each loser in turn, and Ada still wins.",
    "Recount tie If Dev withdraws, Ada and Cleo tie for first, with 17 votes each. The club’s rule favors the name that comes earlier in the alphabet, so Ada wins.",
  ]
}

test "a tie that three recounts share is said once, and the count's own notice stays" {
  page = finale("/?map=25_42.11_55.35_52.25_53.62_70.32")
  page.show(:approval)
  tie = "Ben and Esme tie for first, with 20 approvals each. {rule}, so Ben wins."
  expect page.texts(".findings > .tie").has("Tie {tie}")
  expect page.texts(".spoilers .tie") == ["Recount tie If Ada, Cleo or Dev withdraws, {tie}"]
}

test "recount ties on different totals stay apart, each in the place of its first" {
  page = finale("/?map=25_75.39_57.23_22.30_61.56_76.33")
  expect page.texts(".spoilers .tie") == [
    "Recount tie If Ada or Esme withdraws, Cleo and Dev tie for first, with 14 votes each. {rule}, so Cleo wins.",
    "Recount tie If Ben withdraws, Cleo and Dev tie for first, with 15 votes each. {rule}, so Cleo wins.",
  ]
}

test "the alphabet doesn't pick a leader in a round that elects nobody" {
  page = finale("/?map=25_57.16_50.12_26.44_14.38.out_26.67")
  page.show(:runoff)
  expect page.texts(".splits button:first-child .name:not(.behind)") == ["Ada 17", "Cleo 17"]
}
