import test_tabs { open_tab }
import ../reader { Section }

with test_tabs

// The caption, and where the lines to the candidates begin.
fn inspection(page: Section) -> List<Text> {
  [
    page.texts("figcaption")[0].replace(" The arrow keys pick another member.", ""),
    page.attribute(".sightline.ada", "x1"),
    page.attribute(".sightline.ada", "y1"),
  ]
}

test "the keyboard shows all that pointing does, for every member" {
  set_time_limit(120s)

  // These candidates cover no member, and approval has the fullest caption.
  page = Section { tab: open_tab("/?map=40_5.5_95.5_5.75_95.75_50.5"), id: "all" }
  page.click("[role=tab]:nth-child(4)")
  page.tab.press_in(page.find(".token.esme"), "tab")
  var by_keys = List<List<Text>>()
  for _ in club.usual_members {
    by_keys.push(inspection(page))
    page.tab.press("right")
  }

  for i, member in club.usual_members {
    page.point_at(member.at.x, member.at.y)
    expect inspection(page) == by_keys[i] and by_keys[i][0].starts_with("{member.name}’s")
  }
}
