// The page on a phone, worked by fingers alone. In party 1 the view opens on Mabel A, who is at
// 1104, and shows from 819 to 1389.
import test_tabs { css, wait }
import ./helpers {
  caption, clock, expect_a_swipe_to_scroll, left_edge, open_on, order, page_top, swipe_the_house,
  verdict,
}

with test_tabs

test "a finger slides the house, and doesn't follow the guest that it started on" {
  set_time_limit(120s)
  tab = open_on(:phone, 1)
  expect left_edge(tab) == 819
  swipe_the_house(tab, 100.0, 0.0)

  // A pixel is 1.46 units of the drawing.
  expect left_edge(tab) == 819 - 146 and caption(tab) == ""
}

test "a tap follows the guest under it, and a tap on the wall follows nobody" {
  set_time_limit(120s)
  tab = open_on(:phone, 1)
  for (y, expected) in [(100.0, ""), (300.0, "Mabel A spills the wine.")] {
    tab.finger_down(css("#house"), 1104.0, y)
    tab.finger_up()
    expect caption(tab) == expected
  }
}

test "a swipe up the house scrolls the page, and leaves the house as it was" {
  set_time_limit(120s)
  tab = open_on(:phone, 1)
  expect_a_swipe_to_scroll(tab)
  expect left_edge(tab) == 819 and caption(tab) == ""
}

test "neither an interrupted touch nor two fingers count as a tap, or spoil the next one" {
  set_time_limit(120s)
  tab = open_on(:phone, 1)
  tab.finger_down(css("#house"), 1104.0, 300.0)
  if each(true, false) {
    tab.cancel_touch()
  } else {
    tab.finger_down(css("#house"), 1296.0, 300.0, finger: 2)
    tab.finger_up(finger: 2)
    tab.finger_up()
  }

  expect caption(tab) == ""
  tab.finger_down(css("#house"), 1104.0, 300.0)
  tab.finger_up()
  expect caption(tab) == "Mabel A spills the wine."
}

test "a finger drags the clock" {
  set_time_limit(120s)
  tab = open_on(:phone, 1)
  slider = tab.bounding_box("Time of evening")
  tab.finger_down("Time of evening", slider.width * 0.4, slider.height / 2.0)
  tab.finger_move("Time of evening", slider.width, slider.height / 2.0)
  tab.finger_up()
  expect clock(tab) == "11:00 pm"
}

test "a finger on the chart steers and doesn't scroll, even if another brushes it" {
  set_time_limit(120s)
  tab = open_on(:phone, 1)
  chart = css(".chart svg")
  tab.finger_down(chart, 10.0, 30.0)
  expect clock(tab) == "7:30 pm" and left_edge(tab) == 0
  tab.finger_move(chart, 10.0, 120.0)
  expect clock(tab) == "9:00 pm"

  tab.finger_down(chart, 150.0, 220.0, finger: 2)
  tab.finger_up(finger: 2)
  tab.finger_move(chart, 290.0, 180.0)
  tab.finger_up()
  expect clock(tab) == "10:00 pm" and left_edge(tab) == 1831
}

test "the house and the chart are on the screen together, even with six cards" {
  set_time_limit(120s)
  tab = open_on(:phone, 38)
  tab.resize(390, 800)
  expect order(tab) == "ABCDEF"
  chart = css(".chart svg")
  tab.finger_down(chart, 10.0, 30.0)
  expect left_edge(tab) == 0
  tab.finger_move(chart, 290.0, 230.0)
  expect left_edge(tab) == 1831
  for box in [tab.bounding_box(css(".stage")), tab.bounding_box(chart)] {
    expect 0.0 <= box.y and box.y + box.height <= 800.0
  }
}

test "a card moves only once a finger has rested on it" {
  set_time_limit(120s)
  tab = open_on(:phone, 1)
  cards = css(".visits")
  for (rest, expected) in [(0ms, "ABC"), (1s, "BAC")] {
    tab.finger_down(cards, 260.0, 110.0)
    wait(rest)
    tab.finger_move(cards, 40.0, 110.0)
    tab.finger_up()
    wait(500ms)
    expect order(tab) == expected
  }
}

test "a guest can be watched, solved and relived by taps" {
  set_time_limit(120s)
  tab = open_on(:phone, 1)
  tab.tap("Watch Mabel B")
  expect caption(tab) == "Mabel B has just arrived by time machine."
  tab.tap("Stop watching")
  tab.tap("Move Mabel C")
  tab.tap("Move Mabel A")
  wait(500ms)
  tab.tap("Check this order")
  expect verdict(tab) == "That's it! Mabel lived it as C → A → B."
  tab.tap("Live the night as Mabel")
  expect clock(tab) == "7:38 pm" and tab.is_visible("Pause")
}

test "a card that's lifted stays where it was, when the page has been scrolled" {
  set_time_limit(120s)
  tab = open_on(:phone, 1)
  tab.tap("Check this order")
  expect page_top(tab) < -100.0
  letter = css(".tag", text: "C")
  before = tab.bounding_box(letter)
  tab.tap("Move Mabel C")
  expect tab.count(css(".lifted")) == 1 and tab.bounding_box(letter) == before
}
