// Scrolling the page leaves the house and the clock alone, and only a drag sideways moves them.
import test_tabs { BrowserTab, css, wait }
import ./helpers { caption, clock, left_edge, open_on_a_touch_screen, save_as_solved }

with test_tabs

fn page_top(tab: BrowserTab) -> F64 { tab.bounding_box(css("main")).y }

fn play_for_two_seconds(tab: BrowserTab, button: Str) {
  tab.set_frame_rate(10)
  tab.tap(button)
  wait(2s)
}

fn swipe_the_house(tab: BrowserTab, right: F64, up: F64) {
  tab.finger_down(css(".stage"), 195.0, 240.0)
  tab.finger_move(css(".stage"), 195.0 + right, 240.0 - up)
  tab.finger_up()
}

test "Watch goes on to its photo after a swipe up the house" {
  set_time_limit(120s)
  tab = open_on_a_touch_screen(1)
  play_for_two_seconds(tab, "Watch Mabel A")
  top = page_top(tab)
  swipe_the_house(tab, each(0.0, 15.0), 150.0)
  expect page_top(tab) < top - 100.0 and caption(tab).starts_with("Mabel A ")
  wait(20s)
  expect clock(tab) == "9:02 pm"
  expect tab.texts(css(".visits li:first-child figcaption")) == ["Arrives 7:01", "Jumps 9:02"]
}

test "a guest's night goes on to its end after a swipe up the house" {
  set_time_limit(120s)
  tab = open_on_a_touch_screen(1)
  save_as_solved(tab, 1, [:mabel])
  play_for_two_seconds(tab, "Live the night as Mabel")
  top = page_top(tab)
  swipe_the_house(tab, each(0.0, 15.0), 150.0)
  expect page_top(tab) < top - 100.0
  wait(50s)
  expect clock(tab) == "9:21 pm" and tab.is_visible("Play")
  expect caption(tab) == "“That's enough of one evening. I'll walk home.”"
}

test "a drag sideways slides the house, and lets go of the guest" {
  set_time_limit(120s)
  tab = open_on_a_touch_screen(1)
  play_for_two_seconds(tab, "Watch Mabel A")
  edge = left_edge(tab)
  swipe_the_house(tab, 100.0, 0.0)

  // A pixel is 1.46 units of the drawing.
  expect left_edge(tab) == edge - 146 and caption(tab) == ""
}
