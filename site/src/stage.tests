import test_tabs { BrowserTab, css, open_tab, wait }
import ./helpers { caption, captions_to_the_end, clock, left_edge, set_clock }
import ./rules/planner
import ./words

with test_tabs

// At this size a pixel is one unit of the drawing. The view opens on Mabel A, who is at 1104.
fn open_at_full_scale() -> BrowserTab {
  tab = open_tab("/")
  tab.resize(1000, 880)
  tab
}

test "the buttons slide a room at a time, and stop at the ends of the house" {
  tab = open_at_full_scale()
  expect left_edge(tab) == 604
  for (button, edge) in [
    ("left", 124), ("left", 0), ("right", 480), ("right", 960), ("right", 1400),
  ] {
    tab.click("Slide {button}")
    wait(1s)
    expect left_edge(tab) == edge
  }

  expect tab.is_disabled("Slide right")
}

test "a drag slides the house, and a click follows whoever is under it" {
  set_time_limit(120s)
  tab = open_at_full_scale()
  tab.point_at(css("#house"), 1104.0, 300.0)
  tab.pointer_down()
  tab.point_at(css("#house"), 1304.0, 300.0)
  tab.pointer_up()
  expect left_edge(tab) == 404 and caption(tab) == ""

  for (y, expected) in [(100.0, ""), (300.0, "Otto B puts the top hat back.")] {
    tab.point_at(css("#house"), 624.0, y)
    tab.pointer_down()
    tab.pointer_up()
    expect caption(tab) == expected
  }

  expect tab.is_visible("Watch Otto B") and tab.texts(css(".on-stage .tag")) == ["B"]
}

// At 8:00, Mabel B is hidden as she walks behind Otto A.
test "a click follows the guest in front, and not one who's hidden behind them" {
  set_time_limit(120s)
  tab = open_at_full_scale()
  set_clock(tab, "8:00")
  tab.click("Slide left")
  wait(1s)
  tab.point_at(css("#house"), 528.0, 300.0)
  tab.pointer_down()
  tab.pointer_up()
  expect caption(tab).starts_with("Otto A ")
}

// At 9:00 and 9:01 in party 21, some guests are side by side, some half hidden, and one wholly.
test "in a crowd, a click on a face or a letter follows whoever's is drawn on top there" {
  set_time_limit(240s)
  (party, minute) = (planner.plan(21), each(120, 121))
  part = each("circle.skin[r='31']", "circle.cloth")
  tab = open_tab("/?party=21")
  tab.resize(2400, 880)
  set_clock(tab, words.time(minute))

  lit = party.present_at(minute).filter(who => party.visit(who).is_lit_at(minute, party.blackouts))
  names = lit.map(who => words.name(party.lives[who.guest], who.visit))
  boxes = tab.bounding_boxes(css(".traveler:has(.figure) {part}"))
  top = tab.bounding_box(css(".stage")).y
  for box in boxes {
    if boxes.count(other => (other.x - box.x).abs() < 90.0) == 1 { continue }
    for x in [box.x + box.width * 0.15, box.x + box.width * 0.85] {
      on_top =
        boxes.find_last_where(other => other.x < x < other.x + other.width) else panic("no box")
      tab.point_at(css(".stage"), x, box.y + box.height / 2.0 - top)
      tab.pointer_down()
      tab.pointer_up()
      expect caption(tab).starts_with("{names[on_top]} ")
      tab.click("Stop watching")
      set_clock(tab, words.time(minute))
    }
  }
}

test "watching a visit tells its story, and photographs its end" {
  set_time_limit(120s)
  tab = open_at_full_scale()
  tab.set_frame_rate(10)
  tab.click("Watch Mabel A")
  expect captions_to_the_end(tab) == [
    "Mabel A has just arrived by time machine.",
    "Mabel A is mingling.",
    "Mabel A comes away with bobbed hair.",
    "Mabel A spills the wine.",
    "Mabel A starts up the time machine.",
  ]
  expect clock(tab) == "9:02 pm" and left_edge(tab) == 892
  expect tab.texts(css(".photo b")) == ["7:01", "9:02", "7:27", "7:38"]
}

test "a departure is photographed only if it's in view" {
  tab = open_at_full_scale()
  set_clock(tab, "9:15")
  expect tab.count(css(".photo.blank")) == 3
  tab.click("Slide right")
  wait(1s)
  expect tab.texts(css(".photo b")) == ["7:01", "7:27", "7:38", "9:19"]
}

test "the viewer stays with a guest until they leave that visit's hours, or slide away" {
  set_time_limit(120s)
  tab = open_at_full_scale()
  tab.click("Watch Mabel A")
  set_clock(tab, "8:40")
  expect caption(tab) == "Mabel A spills the wine." and tab.is_visible("Play")
  set_clock(tab, "9:03")
  expect caption(tab) == ""
  tab.click("Watch Mabel A")
  tab.click("Slide left")
  expect caption(tab) == "" and tab.is_visible("Pause")
}

// In party 7, Otto C walks into the dark kitchen at 8:07, and jumps from there at 8:21.
test "a visit that ends in the dark is photographed as it leaves the light" {
  set_time_limit(120s)
  tab = open_tab("/?party=7")
  tab.set_frame_rate(10)
  tab.click("Uncle Otto")
  tab.click("Watch Otto C")
  set_clock(tab, "8:15")
  expect tab.texts(css(".photo.partial figcaption")) == ["First seen 9:50"]
  set_clock(tab, "7:50")
  tab.click("Play")
  wait(3s)
  expect tab.texts(css(".photo.partial figcaption")) == ["Jumps after 8:06", "First seen 9:50"]
}
