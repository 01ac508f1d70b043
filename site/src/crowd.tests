import test_tabs { css, open_tab, wait }
import ./helpers { caption }

with test_tabs

test "the first party opens on three copies of the aunt" {
  tab = open_tab("/")
  expect tab.texts(css(".clock")) == ["8:35 pm"]
  expect tab.count(css(".traveler")) == 6
  expect tab.texts(css(".traveler.mabel .letter")).sorted() == ["A", "B", "C"]
  expect tab.attribute(css(".traveler[aria-label^='Mabel C']"), "aria-label")
    == "Mabel C, in the dining room: long hair, a blob of icing and no hat"
  expect tab.attribute(css(".traveler[aria-label^='Mabel C']"), "transform")
    == "translate(1296.0 366)"
}

test "a guest is drawn with the marks, hair and hat that they have at that minute" {
  tab = open_tab("/")
  her = ".traveler[aria-label^='Mabel B']"
  for part in ["mark=wine", "mark=icing", "mark=egg", "hair=bobbed", "hat=stetson"] {
    expect tab.count(css("{her} [data-{part}]")) == 1
  }

  tab.type("Time of evening", "101")
  expect tab.count(css("{her} [data-mark]")) == 3
  tab.type("Time of evening", "102")
  expect tab.count(css("{her} [data-mark=soot]")) == 1
  expect tab.texts(css("{her} .noise")) == ["Whoomph!"]
}

test "the top hat is on its peg twice, between being returned and being borrowed" {
  tab = open_tab("/")
  for (minute, hats) in [("71", 1), ("72", 2), ("187", 1)] {
    tab.type("Time of evening", minute)
    expect tab.count(css(".peg [data-hat=topper]")) == hats
  }
}

test "the evening plays to its end, and then from the start" {
  tab = open_tab("/")
  tab.type("Time of evening", "230")
  tab.click("Play")
  wait(2s)
  expect tab.texts(css(".clock")) == ["11:00 pm"] and tab.count(css(".traveler")) == 0
  tab.click("Play")
  wait(1100ms)
  tab.click("Pause")
  wait(1s)
  expect tab.texts(css(".clock")) == ["7:08 pm"]
}

// In party 7, Otto A has his hair cut at minute 53, while the kitchen is dark.
test "a dark room gives nothing away" {
  set_time_limit(120s)
  tab = open_tab("/?party=7")
  tab.click("Uncle Otto")
  tab.click("Watch Otto A")
  tab.type("Time of evening", "55")
  him = ".traveler[aria-label='Otto A, in the kitchen: too dark to see']"
  expect tab.count(css(him)) == 1 and tab.count(css("{him} .figure, {him} .noise")) == 0
  expect tab.attribute(css(".darkness"), "data-room") == "kitchen"
  expect tab.count(css(".blackout[x='180'][y='29'][height='58']")) == 1
  expect caption(tab) == "Otto A is somewhere in the dark."
  tab.type("Time of evening", "72")
  expect caption(tab) == "Otto A is back in the light."

  // Otto E lands in the dark hall at 9:18, and reaches the parlor at 9:50.
  expect tab.texts(css(".photo.partial figcaption")) == ["First seen 9:50"]
}

// In party 7, the kitchen is dark from minute 29 until 87. An egg hits Ida B there in the dark.
test "a deed that was done in the dark isn't announced when the lights come back" {
  tab = open_tab("/?party=7")
  tab.type("Time of evening", "87")
  her = ".traveler[aria-label^='Ida B']"
  expect tab.count(css("{her} .figure")) == 1
  expect tab.texts(css("{her} .noise")) == []
}

test "the chef's hat can't be seen on its peg while the kitchen is dark" {
  tab = open_tab("/?party=7")
  for (minute, hats) in [("28", 1), ("29", 0)] {
    tab.type("Time of evening", minute)
    expect tab.count(css(".peg [data-hat=toque]")) == hats
  }
}

test "the clock in the hall tells the time" {
  tab = open_tab("/")
  tab.type("Time of evening", "30")
  expect tab.attribute(css("[d='M0 0v-12']"), "transform") == "rotate(225)"
  expect tab.attribute(css("[d='M0 0v-19']"), "transform") == "rotate(180)"
}

// Party 38 darkens every room, and the dining room is the one that's dark at 10:10.
test "a dark room's notice overlaps no other words" {
  set_time_limit(120s)
  tab = open_tab("/?party=38")
  tab.resize(each(390, 2400), 800)
  for (minute, dark_rooms) in [("190", 1), ("70", 4)] {
    tab.type("Time of evening", minute)
    notices = tab.bounding_boxes(css(".darkness text"))
    others = tab.bounding_boxes(css("#house text:not(.darkness text)"))
    expect notices.size == dark_rooms and others.size >= 7
    expect not notices.any(notice => others.any(other => notice.overlaps(other)))
  }
}
