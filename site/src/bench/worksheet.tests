import test_tabs { open_tab }
import ../reader { Section, counted }

with test_tabs

test "the worksheet lists each pile, and gives it to its first choice" {
  page = counted("plurality")
  page.click(".check")
  expect page.texts("td:nth-child(2)") == ["17", "3", "8", "10", "1", "6", "45"]
  expect page.texts("td:nth-child(4)") == ["–", "–", "8", "10", "–", "–", "18"]
  page.tab.press("escape")
  expect page.count("td") == 0
}

test "the worksheet follows the round that's picked" {
  page = counted("runoff")
  page.click(".check")
  expect page.texts("tbody tr").last() == "Total 45 16 14 5 10"
  page.click("dialog .splits button:nth-child(3)")
  expect page.texts("th") == ["Ballot", "Members", "Ada", "Ben"]
  expect page.texts("td")[0].starts_with("Ada › Cleo › Ben › Dev")
  expect page.texts("tbody tr").last() == "Total 45 20 25"
}

test "the worksheet shows its multiplications" {
  page = counted("points")
  page.click(".check")
  expect page.texts("td")[1..6] == ["15", "15 × 3 = 45", "–", "15 × 1 = 15", "15 × 2 = 30"]
  expect page.texts("td")[0].starts_with("Ada › Dev › Cleo › Ben")
}

test "blank ballots have a pile of their own" {
  page = counted("approval")
  page.click(".check")
  expect page.texts("td")[0].starts_with("Blank")
    and page.texts("td")[1..5] == ["10", "–", "–", "–"]
}

test "the first screen's approvals can be checked by hand" {
  page = Section { tab: open_tab("/"), id: "top" }
  expect page.texts(".outcome")[3] == "Approval Cleo 17 approvals" and page.count(".check") == 1
  page.click(".check")
  page.click("[role=tab]:nth-child(4)")
  expect page.texts("tbody tr").last() == "Total 45 14 15 17"
}
