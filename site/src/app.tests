import test_tabs { css, open_tab, wait }
import ./helpers { clock, left_edge }

with test_tabs

test "the keys move through the rooms and the hours" {
  tab = open_tab("/")
  start = left_edge(tab)
  for key in ["j", "j", "l", "d"] { tab.press(key) }
  wait(1s)
  expect clock(tab) == "8:30 pm" and left_edge(tab) == start + 480
  tab.press("a")
  wait(1s)
  tab.press("k")
  expect left_edge(tab) == start and tab.is_visible("Pause")
}

test "the help opens and closes, and keeps the keys to itself" {
  tab = open_tab("/")
  tab.click("How to play")
  expect tab.is_visible("You are invited to last Saturday")
  tab.press("j")
  tab.click("Back to the party")
  expect not tab.is_visible("You are invited to last Saturday") and clock(tab) == "8:35 pm"
}

test "the largest party fits a phone" {
  set_time_limit(120s)
  tab = open_tab("/?party=21")
  tab.resize(360, 740)
  expect not tab.overflows_horizontally(css("html"))
}

test "random clicking breaks nothing" {
  set_time_limit(240s)
  tab = open_tab("/?party=7")
  tab.set_frame_rate(4)
  tab.run_random_steps(60)
}
