import test_tabs { css, open_tab, wait }
import ./helpers { clock, left_edge, set_clock, solve_mabel }

with test_tabs

test "the keys move through the rooms and the hours" {
  tab = open_tab("/")
  start = left_edge(tab)
  for key in ["j", "j", "l", "d"] { tab.press(key) }
  wait(1s)
  expect clock(tab) == "8:30 pm" and left_edge(tab) == start + 480
  tab.press("a")
  wait(1s)
  tab.press("k")
  expect left_edge(tab) == start and tab.is_visible("Pause")
}

test "the keys stop the clock at the ends of the evening" {
  tab = open_tab("/")
  for (from, key, to) in [("7:03", "j", "7:00 pm"), ("10:58", "l", "11:00 pm")] {
    set_clock(tab, from)
    tab.press(key)
    expect clock(tab) == to
  }
}

test "the help opens and closes, and keeps the keys to itself" {
  tab = open_tab("/")
  tab.click("How to play")
  expect tab.is_visible("You are invited to last Saturday")
  tab.press("j")
  tab.click("Back to the party")
  expect not tab.is_visible("You are invited to last Saturday") and clock(tab) == "8:35 pm"
}

test "Tab reaches every tooltip on the page, before a guest is solved and after" {
  set_time_limit(120s)
  tab = open_tab("/")
  if each(false, true) { solve_mabel(tab) }
  tab.focus("No. 1: Tea party")
  var reached = 0
  while tab.count(css(".album footer button:last-of-type:focus")) == 0 {
    tab.press("tab")
    wait(500ms)
    if tab.count(css("[data-tip]:focus")) == 0 { continue }
    expect tab.attribute(css(":focus"), "data-tip") == tab.texts(css("[role=tooltip]")).join("")
    reached += 1
  }

  expect reached == tab.count(css("[data-tip]")) and reached >= 3
}

test "the largest party fits a phone" {
  set_time_limit(120s)
  tab = open_tab("/?party=21")
  tab.resize(360, 740)
  expect not tab.overflows_horizontally(css("html"))
}

test "the labels of the hours and the rooms don't run together at any width" {
  set_time_limit(120s)
  tab = open_tab("/")
  for width in 320..=1280 by 40 {
    tab.resize(width, 640)
    for row in [".hours span", ".chart .lane + text"] {
      labels = tab.bounding_boxes(css(row))
      for i in 1..labels.size {
        expect labels[i].x - labels[i - 1].x - labels[i - 1].width >= 4.0
      }
    }
  }
}

test "random clicking breaks nothing" {
  set_time_limit(240s)
  tab = open_tab("/?party={each(7, 41)}")
  tab.set_frame_rate(4)
  tab.run_random_steps(60)
}
