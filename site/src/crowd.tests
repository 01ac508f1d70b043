import test_tabs { css, open_tab, wait }
import ./helpers { caption, set_clock }

with test_tabs

test "the first party opens on three copies of the aunt" {
  tab = open_tab("/")
  expect tab.texts(css(".clock")) == ["8:35 pm"]
  expect tab.count(css(".traveler")) == 6
  expect tab.texts(css(".traveler.mabel .letter")).sorted() == ["A", "B", "C"]
  expect tab.attribute(css(".traveler[aria-label^='Mabel C']"), "aria-label")
    == "Mabel C, in the dining room: long hair, a blob of icing and no hat"
  expect tab.attribute(css(".traveler[aria-label^='Mabel C']"), "transform")
    == "translate(1296.0 366)"
}

test "a guest is drawn with the marks, hair and hat that they have at that minute" {
  tab = open_tab("/")
  her = ".traveler[aria-label^='Mabel B']"
  for part in ["mark=wine", "mark=icing", "mark=egg", "hair=bobbed", "hat=stetson"] {
    expect tab.count(css("{her} [data-{part}]")) == 1
  }

  set_clock(tab, "8:41")
  expect tab.count(css("{her} [data-mark]")) == 3
  set_clock(tab, "8:42")
  expect tab.count(css("{her} [data-mark=soot]")) == 1
  expect tab.texts(css("{her} .noise")) == ["Whoomph!"]
}

test "the top hat is on its peg twice, between being returned and being borrowed" {
  tab = open_tab("/")
  for (time, hats) in [("8:11", 1), ("8:12", 2), ("10:07", 1)] {
    set_clock(tab, time)
    expect tab.count(css(".peg [data-hat=topper]")) == hats
  }
}

test "the evening plays to its end, and then from the start" {
  tab = open_tab("/")
  set_clock(tab, "10:50")
  tab.click("Play")
  wait(2s)
  expect tab.texts(css(".clock")) == ["11:00 pm"] and tab.count(css(".traveler")) == 0
  tab.click("Play")
  wait(1100ms)
  tab.click("Pause")
  wait(1s)
  expect tab.texts(css(".clock")) == ["7:08 pm"]
}

// In party 7, Otto A has his hair cut at 7:53, while the kitchen is dark.
test "a dark room gives nothing away" {
  set_time_limit(120s)
  tab = open_tab("/?party=7")
  tab.click("Uncle Otto")
  tab.click("Watch Otto A")
  set_clock(tab, "7:55")
  him = ".traveler[aria-label='Otto A, in the kitchen: too dark to see']"
  expect tab.count(css(him)) == 1 and tab.count(css("{him} .figure, {him} .noise")) == 0
  expect tab.attribute(css(".darkness"), "data-room") == "kitchen"
  expect tab.count(css(".blackout[x='180'][y='29'][height='58']")) == 1
  expect caption(tab) == "Otto A is somewhere in the dark."
  set_clock(tab, "8:12")
  expect caption(tab) == "Otto A is back in the light."

  // Otto E lands in the dark hall at 9:18, and reaches the parlor at 9:50.
  expect tab.texts(css(".photo.partial figcaption")) == ["First seen 9:50"]
}

// In party 7, the kitchen is dark from 7:29 until 8:27. An egg hits Ida B there in the dark.
test "a deed that was done in the dark isn't announced when the lights come back" {
  tab = open_tab("/?party=7")
  set_clock(tab, "8:27")
  her = ".traveler[aria-label^='Ida B']"
  expect tab.count(css("{her} .figure")) == 1
  expect tab.texts(css("{her} .noise")) == []
}

test "the chef's hat can't be seen on its peg while the kitchen is dark" {
  tab = open_tab("/?party=7")
  for (time, hats) in [("7:28", 1), ("7:29", 0)] {
    set_clock(tab, time)
    expect tab.count(css(".peg [data-hat=toque]")) == hats
  }
}

test "the clock in the hall tells the time" {
  tab = open_tab("/")
  set_clock(tab, "7:30")
  expect tab.attribute(css("[d='M0 0v-12']"), "transform") == "rotate(225)"
  expect tab.attribute(css("[d='M0 0v-19']"), "transform") == "rotate(180)"
}

// Party 38 darkens every room, and the dining room is the one that's dark at 10:10.
test "a dark room's notice overlaps no other words" {
  set_time_limit(120s)
  tab = open_tab("/?party=38")
  tab.resize(each(390, 2400), 800)
  for (time, dark_rooms) in [("10:10", 1), ("8:10", 4)] {
    set_clock(tab, time)
    notices = tab.bounding_boxes(css(".darkness text"))
    others = tab.bounding_boxes(css("#house text:not(.darkness text)"))
    expect notices.size == dark_rooms and others.size >= 7
    expect not notices.any(notice => others.any(other => notice.overlaps(other)))
  }
}
