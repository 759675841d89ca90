// What a reader does and sees in one section of the page, which is named by its id.
import test_tabs { BoundingBox, BrowserTab, css, open_blank_tab, open_tab }
import ./rules/method { Method }

pub data Section { tab: BrowserTab, id: Text }

pub fn Section.find(self, selector: Str) -> Text { css("#{@id} {selector}") }

pub fn Section.texts(self, selector: Str) -> List<Text> { @tab.texts(@find(selector)) }

pub fn Section.count(self, selector: Str) -> Int { @tab.count(@find(selector)) }

pub fn Section.attribute(self, selector: Str, name: Str) -> Text {
  @tab.attribute(@find(selector), name) else panic("the element has no such attribute")
}

pub fn Section.click(self, selector: Str) { @tab.click(@find(selector)) }

pub fn Section.press(self, button: Str) { @tab.click(css("#{@id} button", text: button)) }

// Opens the page in a new tab. A chapter's id is its method's name.
pub fn section(id: Str, address: Str = "/") -> Section { Section { tab: open_tab(address), id } }

pub fn first_screen() -> Section { section("top") }

// Opens a chapter, and skips its guess.
pub fn counted(id: Str) -> Section {
  chapter = section(id)
  chapter.click(".skip")
  chapter
}

pub fn finale(address: Str) -> Section { section("all", address: address) }

pub fn on_a_phone(id: Str, address: Str, width: Int) -> Section {
  tab = open_blank_tab()
  tab.add_touch_screen()
  tab.resize(width, 800)
  tab.visit(address)
  Section { tab, id }
}

// Another section in the same tab.
pub fn Section.other(self, id: Str) -> Section { Section { tab: @tab, id } }

pub fn Section.chapter(self, method: Method) -> Section { @other(method.name) }

// Skips every guess, which gives seven maps whose candidates can be dragged.
pub fn Section.every_map(self) -> List<Section> {
  chapters = Method.all.map(method => @chapter(method))
  for chapter in chapters { chapter.click(".skip") }
  [@other("top")] + chapters + [@other("all")]
}

// Ada, Ben and Cleo stand in a row, at (20, 40), (50, 40) and (80, 40).
pub const three = "/?map=25_20.40_50.40_80.40_0.0.out_0.0.out"

// Picks a method's tab, on the last map or in the first screen's worksheet.
pub fn Section.show(self, method: Method) { @click("[role=tab]:nth-child({Int(method) + 1})") }

// Opens a method's tab, and reads the figure at the end of each bar.
pub fn Section.totals(self, method: Method) -> List<Int> {
  @show(method)
  @texts(".total").map(it => it.cut(' ').0.to_int() else panic("a total begins with its figure"))
}

// `point_at` doesn't scroll, and can't reach a spot that's off the screen. This window is tall
// enough for a whole map and the controls under it.
pub fn Section.use_tall_window(self) { @tab.resize(1280, 2400) }

pub fn Section.point_at(self, x: Int, y: Int) {
  @tab.point_at(@find(".sheet > svg"), F64(x), F64(y))
}

pub fn Section.pick_up(self, name: Str) {
  @tab.hover(@find(".token.{name}"))
  @tab.pointer_down()
}

pub fn Section.drag(self, name: Str, x: Int, y: Int) {
  @pick_up(name)
  @point_at(x, y)
  @tab.pointer_up()
}

pub type Pointer = finger | mouse

// Presses the middle of something on the map, passes through points that are so many pixels across
// and down from there, and lets go.
pub fn Section.press_along(self, pointer: Pointer, target: Str, path: [(F64, F64)]) {
  @tab.hover(target)
  sheet = @find(".sheet")
  (map, box) = (@tab.bounding_box(sheet), @tab.bounding_box(target))
  (x, y) = (box.x + box.width / 2.0 - map.x, box.y + box.height / 2.0 - map.y)
  match pointer {
    :finger => {
      @tab.finger_down(sheet, x, y)
      for (across, down) in path { @tab.finger_move(sheet, x + across, y + down) }
      @tab.finger_up()
    }
    :mouse => {
      @tab.point_at(sheet, x, y)
      @tab.pointer_down()
      for (across, down) in path { @tab.point_at(sheet, x + across, y + down) }
      @tab.pointer_up()
    }
  }
}

// A whole link without its site, as `finale` and `visit` take it.
pub fn address_of(link: Str) -> Text { "/?{link.cut('?').1 else panic("a link has a query")}" }

// The address that's on the clipboard.
pub fn Section.copied_address(self) -> Text {
  address_of(@tab.copied() else panic("a link was copied"))
}

// Copies a link to the last map, and leaves the pointer and the focus where they are.
pub fn Section.copy_link(self) -> Text {
  @tab.fire_event(@find(".share"), "click")
  @copied_address()
}

pub const edit_switch = "Edit the club"

pub fn Section.set_editing(self, is_on: Bool) {
  if @tab.is_checked(edit_switch) != is_on { @tab.click(edit_switch) }
}

// Opens the last map, and turns its switch on.
pub fn editing(address: Str) -> Section {
  page = finale(address)
  page.set_editing(true)
  page
}

// The next four need the last map's switch to be on.
pub fn Section.select(self, member: Str) { @tab.type("Member to edit", member) }

pub fn Section.handle_of(self, member: Str) -> Text { @find(".handle[aria-label='Move {member}']") }

pub fn Section.pick_up_member(self, member: Str) {
  @tab.hover(@handle_of(member))
  @tab.pointer_down()
}

pub fn Section.drag_member(self, member: Str, x: Int, y: Int) {
  @pick_up_member(member)
  @point_at(x, y)
  @tab.pointer_up()
}

// Selects the members who are drawn on a spot.
pub fn dot_at(x: Int, y: Int) -> Text { ".member[transform^='translate({x} {y})']" }

pub fn Section.members_at(self, x: Int, y: Int) -> Int { @count(dot_at(x, y)) }

pub fn Section.caption(self) -> Text {
  [only] = @texts("figcaption") else panic("a section has one map")
  only
}

// Where a token is drawn, in the map's own units.
pub fn Section.place_of(self, name: Str) -> (F64, F64) {
  style = @attribute(".token.{name}", "style")
  (percent(style, "left"), percent(style, "top") * 80.0 / 100.0)
}

fn percent(style: Str, property: Str) -> F64 {
  rest = style.cut_text("{property}: ").1 else panic("a token is placed by its style")
  rest.cut('%').0.to_float() else panic("a token's place is a percentage")
}

pub fn is_inside(inner: BoundingBox, outer: BoundingBox) -> Bool {
  inner.x >= outer.x
    and inner.x + inner.width <= outer.x + outer.width
    and inner.y >= outer.y
    and inner.y + inner.height <= outer.y + outer.height
}
