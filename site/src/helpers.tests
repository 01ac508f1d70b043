// Steps that the page tests share. In party 1, Mabel lives her visits as C, A, B, Otto as C, B, A,
// and Pip as B, A.
import test_tabs { BrowserTab, css, open_blank_tab, wait }
import ./rules/life { Guest }
import ./rules/planner { PartyNumber }

// The narrowest screens show the least of the house, and their slow frames take the longest steps.
pub table Screen | width: Int | height: Int | has_touch: Bool | frames_a_second: Int {
  phone          | 390        | 844         | true            | 60
  small_phone    | 320        | 640         | true            | 10
  narrow_window  | 320        | 640         | false           | 10
}

pub fn open_on(screen: Screen, party: PartyNumber) -> BrowserTab {
  tab = open_blank_tab()
  if screen.has_touch { tab.add_touch_screen() }
  tab.resize(screen.width, screen.height)
  tab.visit("/?party={party}")
  tab.set_frame_rate(screen.frames_a_second)
  tab
}

// Replaces the album with one in which just these guests are solved, at each of these parties. The
// tab takes it for another tab's save, and may miss it.
pub fn save_as_solved(
  tab: BrowserTab,
  parties: [Int],
  guests: [Guest] = Guest.all,
  is_heard: Bool = true,
) {
  var pages = List<Text>()
  for party in parties {
    for index, visits in planner.kind_of(party).visits {
      guest = Guest.all[index]
      if not guests.has(guest) { continue }
      lived = List.filled_by(visits, i => "{i}").join(", ")
      pages.push("\"{party}/{guest.name}\": \{\"order\": [{lived}], \"is_settled\": true}")
    }
  }

  tab.store(:local, "album", `{"pages": {` + pages.join(", ") + `}}`, is_heard: is_heard)
}

pub fn order(tab: BrowserTab) -> Text { tab.texts(css(".visits .tag")).join("") }
pub fn verdict(tab: BrowserTab) -> Text { tab.texts(css(".verdict")).join("") }
pub fn clock(tab: BrowserTab) -> Text { tab.texts(css(".clock")).join("") }

// Moves the slider to a time such as "9:40". It counts the minutes since 7:00.
pub fn set_clock(tab: BrowserTab, time: Str) {
  [hour, minute] = time.split(':').list().filter_map(part => part.to_int()) else panic("not a time")
  tab.type("Time of evening", "{(hour - 7) * 60 + minute}")
}

pub fn move_earlier(tab: BrowserTab, name: Str, places: Int) {
  tab.press_in("Move {name}", "space")
  for _ in 0..places { tab.press("left") }
  tab.press("space")
  wait(300ms)
}

pub fn solve_mabel(tab: BrowserTab) {
  move_earlier(tab, "Mabel C", 2)
  tab.click("Check this order")
}

pub fn choose_guest(tab: BrowserTab, index: Int) {
  tab.click(css("[role=tab]:nth-child({index + 1})"))
}

pub fn start_over(tab: BrowserTab) {
  tab.click(css(".masthead button", showing: "No. "))
  tab.click("Start this party over")
  tab.click("Forget it")
}

pub fn caption(tab: BrowserTab) -> Text { tab.texts(css(".caption p")).join("") }

// Collects each caption in turn, until the clock stops.
pub fn captions_to_the_end(tab: BrowserTab) -> List<Text> {
  var lines: List<Text> = [caption(tab)]
  while tab.is_visible("Pause") {
    wait(400ms)
    if lines.last() != caption(tab) { lines.push(caption(tab)) }
  }

  lines
}

// The left edge of the view, in whole units of the drawing.
pub fn left_edge(tab: BrowserTab) -> Int {
  box = tab.attribute(css("#house"), "viewBox") else panic("no house")
  (box.cut(' ').0.to_float() else panic("no number")).round().to_int_clamped(-9999, 9999)
}

// It's below zero once the page has been scrolled.
pub fn page_top(tab: BrowserTab) -> F64 { tab.bounding_box(css("main")).y }

// On a phone, the finger lands at the feet of whoever is in the middle of the view.
pub fn swipe_the_house(tab: BrowserTab, right: F64, up: F64) {
  tab.finger_down(css(".stage"), 195.0, 240.0)
  tab.finger_move(css(".stage"), 195.0 + right, 240.0 - up)
  tab.finger_up()
}

// Under load, Chromium has scrolled by anything from 96 to 156 pixels for this swipe of 150. So the
// page has to follow the finger for over half of it.
pub fn expect_a_swipe_to_scroll(tab: BrowserTab, drift: F64 = 0.0) {
  (top, length) = (page_top(tab), 150.0)
  swipe_the_house(tab, drift, length)
  expect top - page_top(tab) > length / 2.0
}

// The words in every bubble in the house.
pub fn speech(tab: BrowserTab) -> Text { tab.texts(css(".bubble text")).join(" ") }
