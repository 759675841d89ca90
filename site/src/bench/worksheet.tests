import test_tabs
import ../reader { Section, counted, finale, first_screen }

with test_tabs

test "the worksheet lists each pile, and gives it to its first choice" {
  page = counted("plurality")
  page.click(".check")
  expect page.texts("td:nth-child(2)") == ["17", "3", "8", "10", "1", "6", "45"]
  expect page.texts("td:nth-child(4)") == ["–", "–", "8", "10", "–", "–", "18"]
  page.tab.press("escape")
  expect page.count("td") == 0
}

test "the worksheet follows the round that's picked" {
  page = counted("runoff")
  page.click(".check")
  expect page.texts("tbody tr").last() == "Total 45 16 14 5 10"
  page.click("dialog .splits button:nth-child(3)")
  expect page.texts("th") == ["Ballot", "Members", "Ada", "Ben"]
  expect page.texts("td")[0].starts_with("Ada › Cleo › Ben › Dev")
  expect page.texts("tbody tr").last() == "Total 45 20 25"
}

test "the worksheet shows its multiplications" {
  page = counted("points")
  page.click(".check")
  expect page.texts("td")[1..6] == ["15", "15 × 3 = 45", "–", "15 × 1 = 15", "15 × 2 = 30"]
  expect page.texts("td")[0].starts_with("Ada › Dev › Cleo › Ben")
}

test "blank ballots have a pile of their own" {
  page = counted("approval")
  page.click(".check")
  expect page.texts("td")[0].starts_with("Blank")
    and page.texts("td")[1..5] == ["10", "–", "–", "–"]
}

test "the first screen's approvals can be checked by hand" {
  page = first_screen()
  expect page.texts(".outcome")[3] == "Approval Cleo 17 approvals" and page.count(".check") == 1
  page.click(".check")
  page.show(:approval)
  expect page.texts("tbody tr").last() == "Total 45 14 15 17"
}

fn points_worksheet(address: Str, width: Int) -> Section {
  page = finale(address)
  page.tab.resize(width, 800)
  page.show(:points)
  page.click(".check")
  page
}

test "on a phone, a row's sums read separately" {
  page = points_worksheet("/", 390)
  rows = page.texts("td").chunks(7).map(it => it.join(" | "))
  expect rows.has(
    "Cleo › Dev › Esme › Ada › Ben | 3 | 3 × 1 = 3 | – | 3 × 4 = 12 | 3 × 3 = 9 | 3 × 2 = 6"
  )
  expect rows.last() == "Total | 45 | 95 | 94 | 101 | 61 | 99"
}

test "on a phone, every sum breaks before its product, and the products line up" {
  set_time_limit(120s)

  // The second map has the widest sum that there can be, 45 × 4 = 180.
  page = points_worksheet(each("/", "/?map=25_50.40_50.40_50.40_50.40_50.40"), 390)
  for width in [320, 360, 390, 667] {
    page.tab.resize(width, 800)
    expect not page.tab.overflows_horizontally(page.find(":is(dialog, dialog div, td)"))
    for column in 3..=7 {
      sums = page.texts("td:nth-child({column})").count(it => it.contains("×"))
      if sums == 0 { continue }  // This candidate is last on every ballot.
      factors = page.tab.bounding_boxes(page.find("td:nth-child({column}) .factors"))
      products = page.tab.bounding_boxes(page.find("td:nth-child({column}) .product"))
      expect products.size == sums
      for i, product in products {
        expect (product.y - factors[i].y).round() == product.height.round()
        expect (product.x + product.width).round() == (products[0].x + products[0].width).round()
      }
    }
  }
}

test "on a phone, the first screen's worksheet shows all five tabs whole" {
  page = first_screen()
  page.click(".check")
  expect page.texts("[role=tab]") == ["Plurality", "Runoff", "Points", "Approval", "Head-to-head"]
  for width in [390, 360, 320] {
    page.tab.resize(width, 800)
    expect not page.tab.overflows_horizontally(page.find(":is(dialog, [role=tablist], [role=tab])"))
  }
}

test "on a phone, Close stays at the top right, beside the longest title" {
  set_time_limit(120s)
  page = counted("head_to_head")
  page.click(".check")
  for width in [320, 360, 390, 430] {
    page.tab.resize(width, 800)
    header = page.tab.bounding_box(page.find("dialog header"))
    close = page.tab.bounding_box(page.find("dialog header button"))
    expect (close.y - header.y).abs() < 1.0
    expect (close.x + close.width - header.x - header.width).abs() < 1.0
    expect not close.overlaps(page.tab.bounding_box(page.find("dialog h3")))
    expect not page.tab.overflows_horizontally(page.find(":is(dialog, dialog header *)"))
  }
}
