// Opening a link, in a new tab or in one that has been used already.
import random
import test_tabs { css, wait }
import ../reader { Section, finale, three }

with test_tabs

const warning = "That link’s map couldn’t be read, so here is the usual one."

test "a link with a club and no map has the usual candidates, and Reset keeps its club" {
  page = finale("/?club=60.40")
  expect page.totals(:plurality) == [1, 0, 0, 0, 0] and page.tab.is_disabled(page.find(".reset"))
  page.click(".standing .ada input")
  page.click(".reset")
  expect page.totals(:plurality) == [1, 0, 0, 0, 0]
}

test "a damaged link says so, and shows the usual map" {
  page = finale("/?map=25_68.11_82")
  expect page.tab.is_visible(warning)
  expect page.texts(".spread") == ["5 different winners"]
}

test "if either part of a link is damaged, both the candidates and the club are the usual ones" {
  too_many = List.filled(46, Text("60.40")).join("_")
  clubs: List<Text> = ["", "60.40.home", "101.40", "60.40_x", too_many]
  addresses = clubs.map(it => "{three}&club={it}") + ["/?map=25_68.11_82&club=60.40"]
  page = finale(addresses[each(0..addresses.size)])
  expect page.tab.is_visible(warning)
  expect page.totals(:plurality) == [13, 10, 4, 11, 7]
}

test "a link brings its map back after Reset" {
  page = finale("{three}#all")
  page.click(".reset")
  expect page.count(".token") == 5 and page.texts("h3") == ["Ada is president"]
  page.tab.visit("{three}#all")
  expect page.count(".token") == 3 and page.texts("h3") == ["Ben is president"]
}

test "a tile and Back keep the reader's changes, and the link then brings its club back" {
  set_time_limit(120s)
  link = "{three}&club=10.40_10.40_10.40_55.40#all"
  page = finale(link)
  expect page.totals(:plurality) == [3, 1, 0]
  page.press("Usual club")
  page.click(".reset")
  expect page.totals(:plurality) == [13, 10, 4, 11, 7]
  page.tab.click(css("a[href='#runoff']"))
  page.tab.back()
  expect page.totals(:plurality) == [13, 10, 4, 11, 7]
  page.tab.visit(link)
  expect page.count(".token") == 3 and page.texts(".turnout") == ["4 of the 45 members vote"]
  expect page.totals(:plurality) == [3, 1, 0]
}

test "a reload shows a link's map until it's changed, and then the usual one" {
  page = finale("{three}#all")
  page.tab.reload()
  expect page.tab.address() == "{three}#all" and page.count(".token") == 3
  page.tab.press_in(page.find(".token.ada"), "down")
  expect page.tab.address() == "/#all"
  page.tab.reload()
  expect page.totals(:plurality) == [13, 10, 4, 11, 7]
}

test "a damaged link warns each time that it's opened" {
  link = "/?map=25_68.11_82#all"
  page = finale(link)
  page.tab.click("Dismiss")
  wait(1s)
  expect not page.tab.is_visible(warning)
  page.tab.visit(link)
  expect page.tab.is_visible(warning)
}

type Change = candidate | standing | reach | member | club

fn make(page: Section, change: Change) {
  match change {
    :candidate => page.tab.press_in(page.find(".token.ada"), "down")
    :standing => page.tab.press_in(page.find(".standing .ben input"), "space")
    :reach => {
      page.show(:approval)
      page.tab.press_in(page.find(".reach input"), "right")
    }
    :member => {
      page.set_editing(true)
      page.tab.press_in(page.handle_of("Farid"), "right")
    }
    :club => page.press(if page.count(".at-home") == 0 { "Committee" } else { "Two camps" })
  }
}

// Ways to follow tiles, and go Back and Forward, with the map changed at some point on the way.
const journeys: List<Text> = [
  "change",
  "change runoff",
  "change runoff back",
  "runoff change back",
  "runoff back change forward",
  "runoff back change forward back",
  "runoff points change back back",
  "change runoff change back change",
]

fn travel(page: Section, journey: Str, change: Change) {
  for step in journey.words() {
    before = page.copy_link()
    match step {
      "change" => make(page, change)
      "back" => page.tab.back()
      "forward" => page.tab.forward()
      else => page.tab.click(css("a[href='#{step}']"))
    }

    expect (page.copy_link() != before) == (step == "change")
  }
}

test "a link shows its map whatever the tab showed before, and tiles and Back change nothing" {
  set_time_limit(240s)
  var dice = random.new(2)
  page = finale(each(Text("/"), "{three}&club=10.40_55.40#all"))
  var links: List<Text> = [page.copy_link()]
  for i, journey in journeys {
    link = links[dice.below(links.size)]
    page.tab.visit(link)
    expect page.copy_link() == link
    travel(page, journey, Change.all[i % Change.all.size])
    links.push(page.copy_link())
    page.tab.visit(link)
    expect page.copy_link() == link
  }
}
