import test_tabs
import ../reader { counted }

with test_tabs

test "a puzzle is solved only on its own terms" {
  page = counted("plurality")
  page.press("Withdraw Cleo")
  expect page.texts("h3") == ["Ben is president"] and page.count(".solved") == 0
  page.press("Bring Cleo back")
  page.drag("cleo", 90, 55)
  expect page.count(".solved") == 1
  page.tab.press_in(page.find(".token.ada"), "left")
  expect page.count(".solved") == 0
}

test "Show me sets up the circle of majorities, and its tie is announced" {
  page = counted("head_to_head")
  page.click(".puzzle button")
  expect page.count(".solved") == 1
  expect page.texts(".verdict")[0].starts_with(
    "Nobody beats everybody, because the majorities run in a circle: Ada beats Dev 25–20, Dev beats Ben 23–22 and Ben beats Ada 23–22."
  )
  expect page.texts(".findings > .tie")[0]
    .starts_with("Tie Ada, Ben and Dev tie for first, with 2 wins each.")
}

test "a win at the first count isn't put down to surviving the early rounds" {
  page = counted("runoff")
  page.use_tall_window()
  page.drag("ben", 100, 80)
  page.drag("dev", 0, 80)
  expect page.texts(".figures") == ["Round 1 Ada 19 Ben 0 Cleo 26 Dev 0"]
  expect page.texts(".solved") == [
    "That’s it. Cleo stands for just what she did before. With her rivals out of the way, she wins at the first count.",
  ]
}

test "a majority that loses on the tie rule isn't said to be outvoted" {
  page = counted("points")
  page.use_tall_window()
  page.drag("ada", 35, 72)
  page.drag("dev", 39, 47)
  page.drag("cleo", 48, 59)
  page.drag("ben", 50, 59)
  expect page.texts(".total") == ["7 points", "90 points", "83 points", "90 points"]
  expect page.texts(".solved") == [
    "That’s it. A majority can be held to a tie, if the minority ranks its favorite low enough.",
  ]
}

test "a longer reach solves the approval puzzle while everyone stands, and Reset undoes it all" {
  page = counted("approval")
  page.tab.type(page.find(".reach input"), "35")
  expect page.texts(".reach span") == ["Reach: 35 paces"] and page.count(".solved") == 1
  expect page.texts(".total") == ["36 approvals", "26 approvals", "29 approvals"]

  page.click(".standing .ben input")
  prompt = "Try this. Make Ada president without moving anybody."
  expect page.texts("h3") == ["Ada is president"] and page.count(".solved") == 0
  expect page.texts(".puzzle") == ["{prompt} Everyone has to be standing. Show me"]

  page.click(".reset")
  expect page.texts(".reach span") == ["Reach: 25 paces"]
  expect page.texts(".total") == ["14 approvals", "15 approvals", "18 approvals"]
  expect page.texts(".puzzle") == ["{prompt} Show me"]
}
