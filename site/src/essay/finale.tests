import test_tabs { open_tab }
import ../reader { Section }

with test_tabs

fn finale(address: Str) -> Section { Section { tab: open_tab(address), id: "all" } }

test "five methods elect five presidents, until one candidate moves to the middle" {
  page = finale("/")
  expect page.texts(".outcome") == [
    "Plurality Ada 13 votes",
    "Runoff Ben 30 votes",
    "Points Cleo 101 points",
    "Approval Dev 12 approvals",
    "Head-to-head Esme 4 wins",
  ]
  expect page.texts(".spread") == ["5 different winners"]
  page.drag("esme", 34, 48)
  expect page.count(".outcome.esme") == 5 and page.texts(".spread") == ["All five methods agree."]
}

test "each method's tab explains its disagreement with all four others" {
  page = finale("/")
  for i, name in Name.all {
    page.click("[role=tab]:nth-child({i + 1})")
    expect page.texts("h3") == ["{name.label} is president"]
    expect page.count(".disagreement") == 4 and page.count(".member") == 45
  }
}
