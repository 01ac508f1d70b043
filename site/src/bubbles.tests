import test_tabs { BoundingBox, BrowserTab, becomes_true, css, open_tab, wait }
import ./helpers {
  caption, captions_to_the_end, choose_guest, open_on, save_as_solved, set_clock, speech,
}
import ./rules/planner

with test_tabs

// From 8:26 until 8:47 in party 41, Mabel C meets Mabel D, who is next in her night.
test "each copy's words show over it, for just as long as the meeting" {
  tab = open_tab("/?party=41")
  for (time, said) in [("8:25", ""), ("8:26", "I remember this. Is that me?"), ("8:47", "")] {
    set_clock(tab, time)
    expect speech(tab) == said
  }

  set_clock(tab, "8:46")
  for (name, said, x) in [("Mabel C", "Is that me?", 720), ("Mabel D", "I remember this.", 624)] {
    expect tab.attribute(css(".traveler[aria-label^='{name},']"), "transform")
      == "translate({x}.0 366)"
    expect tab.count(css(".bubble[aria-label='{name}: “{said}”'] path[d^='M{x - 8} ']")) == 1
  }
}

test "living the night plays a meeting with oneself from each side, with a jump between" {
  set_time_limit(120s)
  tab = open_tab("/?party=41")
  tab.set_frame_rate(10)
  save_as_solved(tab, [41], guests: [:mabel])
  tab.click("Live the night as Mabel")
  told = captions_to_the_end(tab)
    .filter(line => line.contains("Once more!") or Phrase.all.any(it => line == "“{it.words}”"))
  jump = "“I feel sure that I've missed something. Once more!”"
  expect told == [
    jump,
    jump,
    "“Is that me?”",
    jump,
    "“I remember this.”",
    jump,
    "“Hello!”",
    jump,
    "“You again!”",
  ]
}

test "on a small phone, both bubbles can be read whole while a visit is watched or lived" {
  set_time_limit(120s)
  tab = open_on(:small_phone, 41)
  save_as_solved(tab, [41], guests: [:mabel])
  (button, line) = each(
    ("Watch Mabel D", "Mabel D meets Mabel C."),
    ("Live the night as Mabel", "“I remember this.”"),
  )
  tab.tap(button)
  expect becomes_true(60s, () => caption(tab) == line)
  for _ in 0..4 {
    wait(500ms)
    expect speech(tab) == "I remember this. Is that me?"
    expect_readable(tab, ["Mabel C", "Mabel D"])
  }
}

test "nothing covers the bubbles of any meeting, as it begins or as it ends" {
  set_time_limit(240s)
  number = each(41..=50)
  (party, tab) = (planner.plan(number), open_on(:small_phone, number))
  for meeting in party.meetings {
    pair = [meeting.left.who, meeting.right.who]
    names = pair.map(who => words.name(party.lives[who.guest], who.visit))
    choose_guest(tab, pair[0].guest)
    tab.press_in("Watch {names[0]}", "enter")
    for minute in [meeting.from, meeting.until - 1] {
      set_clock(tab, words.time(minute))
      expect_readable(tab, names)
    }
  }
}

fn expect_readable(tab: BrowserTab, names: [Text]) {
  things = tab.bounding_boxes(css(".caption, .slide, .bubble rect"))
  for name in names {
    bubble = ".bubble[aria-label^='{name}:']"
    (outline, text) =
      (tab.bounding_box(css("{bubble} rect")), tab.bounding_box(css("{bubble} text")))
    expect is_inside(text, outline) and is_inside(outline, tab.bounding_box(css(".stage")))
    expect things.filter(thing => thing.overlaps(outline)) == [outline]
    expect text.height >= 13.0
  }
}

fn is_inside(inner: BoundingBox, outer: BoundingBox) -> Bool {
  outer.x <= inner.x
    and inner.x + inner.width <= outer.x + outer.width
    and outer.y <= inner.y
    and inner.y + inner.height <= outer.y + outer.height
}
