import test_tabs { BrowserTab, css, open_tab, wait }
import ./helpers { caption, captions_to_the_end, clock, save_as_solved, set_clock }

with test_tabs

fn relive_mabel() -> BrowserTab {
  tab = open_tab("/")
  tab.set_frame_rate(10)
  expect not tab.is_visible("Live the night as Mabel")
  save_as_solved(tab, [1], guests: [:mabel])
  tab.click("Live the night as Mabel")
  tab
}

test "a solved guest's night plays from their first arrival until they walk home" {
  set_time_limit(120s)
  tab = relive_mabel()
  lines = captions_to_the_end(tab)
  expect lines[..7] == [
    "“So this is the party. My invitation comes next week.”",
    "“Hasn't the birthday boy grown! Or shrunk. I lose track.”",
    "“I was only counting the candles.”",
    "“Of all people, I should have seen that egg coming.”",
    "“I feel sure that I've missed something. Once more!”",
    "“Back to 7:01!”",
    "“7:01, in the garden. Act natural.”",
  ]
  expect lines.has("“Back to 7:27!”")
  expect lines.last() == "“That's enough of one evening. I'll walk home.”"

  // Her visits last 101, 121 and 114 minutes.
  expect clock(tab) == "9:21 pm"
  expect tab.texts(css(".caption small b")) == ["5 h 36 min"]
}

test "a guest can tell their younger selves from their older ones" {
  set_time_limit(120s)
  tab = relive_mabel()
  wait(16s)
  set_clock(tab, "7:50")
  expect tab.texts(css(".traveler[aria-label^='Mabel C'] .other-self")) == ["younger me"]
  expect tab.texts(css(".traveler[aria-label^='Mabel B'] .other-self")) == ["older me"]
  expect tab.count(css(".other-self")) == 2
}

test "a jump can be paused, and then abandoned" {
  set_time_limit(120s)
  tab = relive_mabel()
  wait(13500ms)
  tab.click("Pause")
  wait(5s)
  expect caption(tab) == "“Back to 7:01!”" and tab.count(css(".in-flight [data-mark]")) == 2
  set_clock(tab, "7:50")
  expect caption(tab) == "" and tab.count(css(".in-flight")) == 0
}
