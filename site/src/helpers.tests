import test_tabs { BoundingBox, BrowserTab, css, open_tab, wait }
import ./codes { Code }
import ./floor { Cage, Floor, Route }
import ./tally { Stray }

// Picks one of the ten routes that a book begins with.
pub type First = Int where 0 <= it < 10

// Those ten codes as a plan shows them, along the back wall and then the van doors.
pub const first_codes = "K14 | M6 | N6 | T29 | B80 | S52 | B30 | H7 | K41 | S25"

pub fn first_route(which: First) -> Route { Floor().routes()[which] }

pub fn strays_between(ends: [(First, First)]) -> List<Stray> {
  ends
    .filter(((from, to)) => from != to)
    .map(((from, to)) => Stray { found_in: first_route(from), belongs_in: first_route(to) })
}

pub fn rewrite_sign(edit floor: Floor, route: Route, code: Code) {
  floor.put(route, Cage { bay: floor.bay(route), code, place: floor.place(route) })
}

pub fn open_phone(browser: Str = "tab") -> BrowserTab {
  tab = open_tab("/", browser)
  tab.resize(390, 740)
  tab
}

// Upright phones, sideways ones, and screens on which the book lies open.
pub const screens: List<(Int, Int)> = [
  (320, 520), (320, 568), (375, 553), (390, 664), (430, 800), (500, 900), (568, 300), (667, 330),
  (844, 390), (899, 700), (900, 400), (1024, 768), (1280, 800), (2560, 1440),
]

// Measures something at each of those sizes.
pub fn on_every_screen<T: Owned>(tab: BrowserTab, measure: fn() -> T) -> List<T> {
  screens.map(((width, height)) => {
    tab.resize(width, height)
    measure()
  })
}

pub fn text_of(tab: BrowserTab, selector: Str) -> Text { tab.texts(css(selector)).join(" | ") }

pub fn count_parcels(tab: BrowserTab, parcels: Int) {
  for _ in 0..parcels { tab.click("Belongs") }
}

// The points just inside a button's corners, beginning with the top right.
pub fn corners(box: BoundingBox) -> List<(F64, F64)> {
  (left, right) = (box.x + 4.0, box.x + box.width - 4.0)
  (top, bottom) = (box.y + 4.0, box.y + box.height - 4.0)
  [(right, top), (left, top), (left, bottom), (right, bottom)]
}

// Presses whatever is at a point of the screen, as a thumb does when her eyes are on the parcels.
pub fn tap_at(tab: BrowserTab, point: (F64, F64), times: Int = 1) {
  for _ in 0..times {
    uppermost = css(if tab.count(css("dialog")) > 0 { "dialog" } else { "html" })
    origin = tab.bounding_box(uppermost)
    tab.point_at(uppermost, point.0 - origin.x, point.1 - origin.y)
    tab.pointer_down()
    tab.pointer_up()
    wait(700ms)
  }
}

// Presses the big button, and pauses as a person would before the next press.
pub fn take_step(tab: BrowserTab, label: Str) {
  tab.click(label)
  wait(500ms)
}

pub fn start_again(tab: BrowserTab) {
  tab.click("Start again")
  tab.click("Yes, start again")
}

pub fn go_to(tab: BrowserTab, code: Str) {
  tab.click("Change cage")
  tab.click("Go to {code}")
}

// A wide screen has no tab for Count, since that's always showing.
pub fn turn_to(tab: BrowserTab, title: Str) {
  if title == "Count" and tab.count(css(".left-page")) > 0 { return }
  tab.click(css("[role=tab]", showing: title))
}

// `code` is that of the cage in hand.
pub fn check_and_close(tab: BrowserTab, code: Str) {
  take_step(tab, "Cage checked")
  take_step(tab, "Close {code}")
}

// The lines of Closing's table by their codes, in the order shown. Each gives Holds, From, For and
// State, as in "5 4 1 Open".
pub fn ledger(tab: BrowserTab) -> Map<Text, Text> {
  cells = tab.texts(css(".ledger tbody td"))
  Map.of(cells.chunks(5).list(), line => (line[0], line[1..].join(" ")))
}

pub fn change_on_floor(tab: BrowserTab, code: Str, field: Str, answer: Str) {
  turn_to(tab, "Floor")
  tab.click("Change {code}")
  tab.type(field, answer)
  tab.click("Save")
}

// `bay` is as in "3 by the van doors".
pub fn add_cage(tab: BrowserTab, code: Str, place: Str, bay: Str) {
  turn_to(tab, "Floor")
  tab.click("Add a cage in bay {bay}")
  tab.type("Code on its sign", code)
  tab.type("Place", place)
  tab.click("Save")
}

pub fn take_away(tab: BrowserTab, code: Str) {
  turn_to(tab, "Floor")
  tab.click("Change {code}")
  tab.click("Take it away")
}

pub fn clear_floor(tab: BrowserTab) {
  for label in ["Clear the floor", "Yes, clear it"] { take_step(tab, label) }
}

pub fn forget_jobs(tab: BrowserTab) {
  for label in ["Forget these jobs", "Yes, forget them"] { take_step(tab, label) }
}

// A depot of her own, in two halves: first one cage on a cleared floor, and then four more.
pub fn plan_oakfield_alone(tab: BrowserTab) {
  turn_to(tab, "Floor")
  clear_floor(tab)
  add_cage(tab, "R12", "Oakfield", "1 on the back wall")
}

pub fn set_up_four_more(tab: BrowserTab) {
  add_cage(tab, "P7", "Quarry", "2 on the back wall")
  add_cage(tab, "L30", "St Ives", "4 on the back wall")
  add_cage(tab, "R21", "Wharf", "1 by the van doors")
  add_cage(tab, "L03", "St Anne", "3 by the van doors")
  tab.click("Jobs done")
  turn_to(tab, "Count")
}

pub fn find_strays(tab: BrowserTab, found_in: Str, belong_in: [Str]) {
  go_to(tab, found_in)
  for code in belong_in { tab.click("Belongs in {code}") }
}

// Five parcels that belong, and ten strays: four from look-alike codes, three from neighbors, two
// from both and one from neither.
pub fn count_a_muddled_morning(tab: BrowserTab) {
  count_parcels(tab, 5)
  find_strays(tab, "K14", ["K41", "K41", "H7", "K41"])
  find_strays(tab, "K41", ["K14", "H7"])
  find_strays(tab, "T29", ["B80", "B80"])
  find_strays(tab, "N6", ["M6", "M6"])
}

pub fn turn_the_page(tab: BrowserTab) {
  turn_to(tab, "Closing")
  tab.click("Turn the page")
  tab.click("Turn it")
}

// Finds strays for one cage in another, and delivers them, on a page that has no other parcels.
pub fn confuse(tab: BrowserTab, found_in: Str, belongs_in: Str, times: Int) {
  turn_to(tab, "Count")
  for _ in 0..times { find_strays(tab, found_in, [belongs_in]) }
  turn_to(tab, "Carry")
  for parcel in 1..=times { tab.click("Drop off parcel {parcel} at {belongs_in}") }
}
