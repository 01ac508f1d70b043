// Scrolling the page leaves the house and the clock alone, and only a drag sideways moves them.
import test_tabs { BrowserTab, css, open_tab, wait }
import ./helpers {
  caption, clock, expect_a_swipe_to_scroll, left_edge, open_on, page_top, save_as_solved,
  swipe_the_house,
}

with test_tabs

fn play_for_two_seconds(tab: BrowserTab, button: Str) {
  tab.set_frame_rate(10)
  tab.tap(button)
  wait(2s)
}

test "Watch goes on to its photo after a swipe up the house" {
  set_time_limit(120s)
  tab = open_on(:phone, 1)
  play_for_two_seconds(tab, "Watch Mabel A")
  expect_a_swipe_to_scroll(tab, drift: each(0.0, 15.0))
  expect caption(tab).starts_with("Mabel A ")
  wait(20s)
  expect clock(tab) == "9:02 pm"
  expect tab.texts(css(".visits li:first-child figcaption")) == ["Arrives 7:01", "Jumps 9:02"]
}

test "a guest's night goes on to its end after a swipe up the house" {
  set_time_limit(120s)
  tab = open_on(:phone, 1)
  save_as_solved(tab, [1], guests: [:mabel])
  play_for_two_seconds(tab, "Live the night as Mabel")
  expect_a_swipe_to_scroll(tab, drift: each(0.0, 15.0))
  wait(50s)
  expect clock(tab) == "9:21 pm" and tab.is_visible("Play")
  expect caption(tab) == "“That's enough of one evening. I'll walk home.”"
}

test "a drag sideways slides the house, and lets go of the guest" {
  set_time_limit(120s)
  tab = open_on(:phone, 1)
  play_for_two_seconds(tab, "Watch Mabel A")
  edge = left_edge(tab)
  swipe_the_house(tab, 100.0, 0.0)

  // A pixel is 1.46 units of the drawing.
  expect left_edge(tab) == edge - 146 and caption(tab) == ""
}

// All that scrolling has to leave as it was.
fn scene(tab: BrowserTab) -> (Text, Int, Text, Text, Bool) {
  (caption(tab), left_edge(tab), clock(tab), tab.value("Time of evening"), tab.is_visible("Pause"))
}

// Each is the points that a thumb passes, as pixels to the right of where it landed and above it.
const swipes: List<List<(F64, F64)>> = [
  [(0.0, 60.0)],
  [(-15.0, 60.0)],
  [(14.0, 0.0), (14.0, 120.0)],
  [(60.0, 60.0)],
]

test "wherever a swipe starts and however it drifts, if it scrolls the page it does nothing else" {
  set_time_limit(240s)
  swipe = swipes[each(0..swipes.size)]
  tab = open_on(:phone, 1)
  tab.set_frame_rate(1)
  var scrolled = 0
  slider = tab.bounding_box("Time of evening")
  heights = List.filled_by(12, i => 120.0 + 64.0 * F64(i))
  for i, y in List.filled(2, slider.y + slider.height / 2.0) + heights {
    tab.press_in("Watch Mabel A", "enter")
    if i % 2 == 0 { tab.press("k") }
    tab.scroll_by(css(".masthead"), 0.0, -1000.0)
    before = scene(tab)
    tab.finger_down(css("main"), 195.0, y)
    for (right, up) in swipe { tab.finger_move(css("main"), 195.0 + right, y - up) }
    tab.finger_up()
    if page_top(tab) == 0.0 { continue }
    expect scene(tab) == before
    scrolled += 1
  }

  // Only the chart and the cards' handles keep a finger to themselves.
  expect scrolled >= 8
}

// A trackpad reports a scroll in many small steps, and a few of them may go only sideways.
test "a trackpad that wobbles as it scrolls the page does nothing else, even after a slide" {
  set_time_limit(120s)
  tab = open_tab("/")
  tab.resize(800, 600)
  tab.scroll_by(css("#house"), each(0.0, 100.0), 0.0)
  wait(1s)
  tab.click("Watch Mabel A")
  tab.click("Pause")
  before = scene(tab)
  top = page_top(tab)
  for _ in 0..7 {
    tab.scroll_by(css("#house"), -3.0, 1.0)
    tab.scroll_by(css("#house"), 1.0, 10.0)
  }

  expect page_top(tab) < top and scene(tab) == before
}

test "a trackpad that goes sideways slides the house, and lets go of the guest" {
  set_time_limit(120s)
  tab = open_tab("/")
  tab.resize(1000, 880)
  tab.click("Watch Mabel A")
  edge = left_edge(tab)
  for _ in 0..10 { tab.scroll_by(css("#house"), -5.0, 1.0) }
  expect left_edge(tab) == edge - 50 and caption(tab) == ""
}

test "the clock goes to a finger that taps its slider, and follows one that's still dragging" {
  set_time_limit(120s)
  tab = open_on(:phone, 1)
  slider = tab.bounding_box("Time of evening")
  tab.finger_down("Time of evening", slider.width / 2.0, slider.height / 2.0)
  tab.finger_up()
  expect clock(tab) == "9:00 pm"
  tab.finger_down("Time of evening", slider.width / 4.0, slider.height / 2.0)
  tab.finger_move("Time of evening", 0.0, slider.height / 2.0)
  expect clock(tab) == "7:00 pm"
}
