import test_tabs { BrowserTab, css, open_blank_tab, open_tab, wait }
import ./helpers { move_earlier, order, save_as_solved, set_clock, solve_mabel, verdict }

with test_tabs

test "the album starts in the clock's order, with only the arrivals photographed" {
  tab = open_tab("/")
  expect order(tab) == "ABC"
  expect tab.texts(css(".photo b")) == ["7:01", "7:27", "7:38"]
  expect tab.attribute(css(".visits li:first-child .photo svg"), "aria-label")
    == "long hair, a blob of icing, a fried egg and no hat"
  expect [1, 2, 3].map(n => tab.count(css(".visits li:nth-child({n}) [data-mark]"))) == [2, 3, 0]
}

test "a wrong order is explained, until it's changed" {
  set_time_limit(120s)
  tab = open_tab("/")
  move_earlier(tab, "Mabel C", 1)
  tab.click("Check this order")
  expect verdict(tab)
    == "Paradox! Mabel leaves A with a wine stain, but starts C without. Marks never come off."
  expect tab.texts(css(".blamed .tag")) == ["C"]
  expect tab.texts(css(".photo b")) == ["7:01", "9:02", "7:38", "7:27"]
  move_earlier(tab, "Mabel B", 1)
  expect verdict(tab).starts_with("Drag the visits") and tab.count(css(".blamed")) == 0
}

test "the right order is settled, and stays so after a reload" {
  set_time_limit(120s)
  tab = open_tab("/")
  solve_mabel(tab)
  tab.reload()
  expect verdict(tab) == "That's it! Mabel lived it as C → A → B."
  expect tab.texts(css(".photo figcaption")) == [
    "Arrives 7:38", "Jumps 9:19", "Arrives 7:01", "Jumps 9:02", "Arrives 7:27", "Goes home 9:21",
  ]
  expect tab.count(css(".sortable-handle")) == 0 and tab.count(css(".tick")) == 1
  marks =
    [1, 2, 3].map(n => tab.count(css(".visits li:nth-child({n}) .photo:last-child [data-mark]")))
  expect marks == [2, 3, 4]
  tab.click("Next guest")
  expect tab.is_visible("Move Otto A")
}

test "the first guest can be solved just as README.md says" {
  set_time_limit(120s)
  tab = open_tab("/?party=1")
  tab.set_frame_rate(10)
  tab.click("Watch Mabel C")
  wait(14s)
  expect tab.texts(css(".visits li:last-child figcaption")) == ["Arrives 7:38", "Jumps 9:19"]
  expect look_in(tab, 3, "first") == "long hair and no hat"
  expect look_in(tab, 3, "last") == "long hair, a blob of icing, a fried egg and no hat"
  expect look_in(tab, 1, "first") == look_in(tab, 3, "last")
  expect look_in(tab, 2, "first")
    == "bobbed hair, a wine stain, a blob of icing, a fried egg and no hat"
  tab.drag("Move Mabel C", "Move Mabel A")
  wait(500ms)
  tab.click("Check this order")
  expect verdict(tab) == "That's it! Mabel lived it as C → A → B."
  expect tab.is_visible("Live the night as Mabel")
  tab.click("Next guest")
  expect tab.is_visible("Move Otto A")
}

fn look_in(tab: BrowserTab, card: Int, side: Str) -> Text {
  photo = css(".visits li:nth-child({card}) .photo:{side}-child svg")
  tab.attribute(photo, "aria-label") else panic("no photo")
}

test "a card can be dragged, and Escape puts a lifted one back" {
  set_time_limit(120s)
  tab = open_tab("/")
  tab.resize(1280, 900)
  tab.drag("Move Mabel C", "Move Mabel A")
  wait(500ms)
  expect order(tab) == "CAB"
  tab.press_in("Move Mabel B", "space")
  tab.press("left")
  tab.press("escape")
  expect order(tab) == "CAB"
}

test "two tabs work on different guests, and neither loses the other's notes" {
  set_time_limit(120s)
  (first, second) = (open_tab("/"), open_tab("/"))
  second.click("Uncle Otto")
  second.press_in("Move Otto C", "space")
  second.press("left")
  solve_mabel(first)
  second.press("space")
  first.reload()
  expect order(first) == "CAB"
  first.click("Uncle Otto")
  expect order(first) == "ACB"
}

// A tab that's frozen in the background doesn't hear of other tabs' saves.
test "a tab that missed a save doesn't undo it by taking a photo or moving a card" {
  set_time_limit(120s)
  tab = open_tab("/")
  save_as_solved(tab, [1], guests: [:mabel], is_heard: false)
  expect order(tab) == "ABC"

  // At 9:02, Mabel A leaves in full view.
  each(set_clock(tab, "9:02"), move_earlier(tab, "Mabel B", 1))
  expect order(tab) == "CAB"
  tab.reload()
  expect verdict(tab) == "That's it! Mabel lived it as C → A → B."
}

test "a card that the keys have moved, and not yet put down, is checked where it shows" {
  set_time_limit(120s)
  tab = open_tab("/")
  tab.press_in("Move Mabel C", "space")
  for _ in 0..2 { tab.press("left") }
  tab.click("Check this order")
  expect verdict(tab) == "That's it! Mabel lived it as C → A → B."
}

test "a tab that missed a save checks the order that it shows" {
  set_time_limit(120s)
  tab = open_tab("/")
  move_earlier(tab, "Mabel C", 2)
  tab.store(:local, "album", `{"pages": {"1/mabel": {"order": [2, 1, 0]}}}`, is_heard: false)
  tab.click("Check this order")
  expect verdict(tab) == "That's it! Mabel lived it as C → A → B."
}

test "however the cards came to be where they are, Check judges them there and moves none" {
  set_time_limit(120s)
  tab = open_tab("/")
  (card, keys) = each(("C", "left left"), ("A", "right"), ("B", "right"))
  tab.press_in("Move Mabel {card}", "space")
  for key in "{keys} {each("", "space", "escape")}".words() { tab.press(key) }
  if each(false, true) {
    tab.store(:local, "album", `{"pages": {"1/mabel": {"order": [0, 2, 1]}}}`, is_heard: false)
  }

  shown = order_on_screen(tab)
  tab.click("Check this order")
  expect order_on_screen(tab) == shown
  tab.reload()
  expect order(tab) == shown
  expect verdict(tab).starts_with(if shown == "CAB" { "That's it!" } else { "Paradox!" })
}

// A lifted card keeps its place in the markup, so this goes by where the cards come to rest.
fn order_on_screen(tab: BrowserTab) -> Text {
  wait(500ms)
  ["A", "B", "C"]
    .map(letter => (tab.bounding_box(css(".tag", text: letter)).x.to_int_clamped(0, 9999), letter))
    .sorted()
    .map(((_, letter)) => letter)
    .join("")
}

test "a damaged album is mended" {
  tab = open_tab("/")
  tab.store(
    :local,
    "album",
    `{"pages": {"1/mabel": {"order": [7, 7], "watched": [1, 9], "is_settled": true}}}`,
  )
  tab.reload()
  expect order(tab) == "ABC" and tab.is_visible("Check this order")
  expect tab.count(css(".photo.blank")) == 2
}

test "an album that's cut short starts empty, and can be saved again" {
  set_time_limit(120s)
  tab = open_blank_tab()
  tab.store(:local, "album", `{"pages": {"1/mabel": {"order": [0, 1`)
  tab.visit("/")
  expect tab.is_visible("No. 1: Tea party") and tab.count(css(".tick")) == 0
  expect order(tab) == "ABC"
  solve_mabel(tab)
  tab.reload()
  expect verdict(tab) == "That's it! Mabel lived it as C → A → B."
}

// Party 2 takes a photo as it opens, which saves the album.
test "a page that can't be read doesn't cost the rest of the album" {
  tab = open_tab("/?party=1")
  solved = `"1/mabel": {"order": [0, 1, 2], "is_settled": true}`
  tab.store(:local, "album", `{"pages": {` + solved + `, "9/otto": {"order": [0, null]}}}`)
  tab.visit("/?party=2")
  tab.visit("/?party=1")
  expect verdict(tab) == "That's it! Mabel lived it as C → A → B."
}

test "whatever is wrong with one page, the pages around it are shown and saved again" {
  set_time_limit(120s)
  junk = each("null", `"cake"`, "1.5", "[[[]]]", "[99999999999999999999]")
  field = each("", "order", "watched", "refused", "is_settled")
  damaged = if field == "" { "{junk}" } else { "\{\"{field}\": {junk}}" }
  solved = `{"order": [0, 1, 2], "is_settled": true}`
  pages = `"1/mabel": ` + solved + `, "1/pip": ` + damaged + `, "1/otto": ` + solved

  tab = open_blank_tab()
  tab.store(:local, "album", `{"pages": {` + pages + `}}`)
  tab.visit("/?party=2")
  expect tab.stored(:local, "album") is some(saved) and saved.contains("2/mabel")
  tab.visit("/?party=1")
  expect tab.count(css(".tick")) == 2
}
