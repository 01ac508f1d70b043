// The lights go out for the birthday candles at 9:30, which is minute 150, and come back at 9:50.
import test_tabs { BrowserTab, css, open_blank_tab, becomes_true, open_tab }
import ./helpers {
  captions_to_the_end, choose_guest, move_earlier, open_on, order, save_as_solved, set_clock,
  verdict,
}
import ./rules/planner
import ./words

with test_tabs

// The notice in a room at this time, which is empty if the room is lit.
fn notice(tab: BrowserTab, room: Str, time: Str) -> Text {
  set_clock(tab, time)
  tab.texts(css(".darkness[data-room={room}] text")).join("")
}

// Drags the cards into this order, and checks it.
fn check_cards(tab: BrowserTab, guest: Str, letters: Str) {
  for position, letter in letters.bytes {
    from = order(tab).bytes.find(letter) else panic("no such card")
    if from > position { move_earlier(tab, "{guest} {Char(letter)}", from - position) }
  }

  tab.click("Check this order")
}

test "in party 7, the dining room is dark for twenty minutes, and shows only eyes and letters" {
  tab = open_tab("/?party=7")
  expect ["9:29", "9:30", "9:49", "9:50"].map(time => notice(tab, "dining", time))
    == ["", "Make a wish!", "Make a wish!", ""]
  expect notice(tab, "hall", "9:40") == "A fuse has blown"

  diners = ".traveler[aria-label*='in the dining room']"
  expect tab.texts(css(diners)) == ["D", "C", "D"]
  expect tab.count(css("{diners} .figure")) == 0
  for name in ["Mabel D", "Pip C", "Pip D"] {
    label = "{name}, in the dining room: too dark to see"
    expect tab.count(css(".traveler[aria-label='{label}'] ellipse[cy='-133']")) == 2
  }
}

test "Pip D of party 7 arrives by candlelight, so he's first seen when the lights come back" {
  set_time_limit(120s)
  tab = open_tab("/?party=7")
  choose_guest(tab, 2)
  photo = ".visits li:nth-child(4) .photo.partial:first-child"
  expect tab.texts(css("{photo} figcaption")) == ["First seen 9:50"]
  expect tab.attribute(css("{photo} svg"), "aria-label") == "bobbed hair, a fried egg and no hat"
  check_cards(tab, "Pip", "BCDA")
  expect verdict(tab) == "That's it! Pip lived it as B → C → D → A."
}

test "Otto B of party 14 borrows the crown by candlelight, and nothing shows it" {
  set_time_limit(120s)
  tab = open_on(:narrow_window, 14)
  choose_guest(tab, 1)
  tab.press_in("Watch Otto B", "enter")
  lines = captions_to_the_end(tab)
  expect lines.has("Otto B is somewhere in the dark.") and not lines.any(it => it.contains("crown"))

  photo = ".visits li:nth-child(2) .photo.partial:last-child"
  expect tab.texts(css("{photo} figcaption")) == ["Jumps after 9:29"]
  expect tab.count(css("{photo} .figure")) == 1 and tab.count(css("{photo} [data-hat]")) == 0
  check_cards(tab, "Otto", "CEDBA")
  expect verdict(tab) == "That's it! Otto lived it as C → E → D → B → A."
}

test "a fuse in the dining room rules the candles out, unless it's mended in time" {
  tab = open_tab("/?party=9")
  expect ["9:40", "9:45"].map(time => notice(tab, "dining", time)) == ["", "A fuse has blown"]
  expect tab.count(css(".chart-flame")) == 0
  tab.visit("/?party=8")
  expect ["9:28", "9:29", "9:30"].map(time => notice(tab, "dining", time))
    == ["A fuse has blown", "", "Make a wish!"]
}

test "Bedlam and the Reunions have candles too, but the first six parties don't" {
  (number, has_candles) = each((1, false), (5, false), (21, true), (43, true))
  tab = open_tab("/?party={number}")
  expect notice(tab, "dining", "9:40") == if has_candles { "Make a wish!" } else { "" }
  expect tab.count(css(".chart-flame")) == if has_candles { 1 } else { 0 }
}

// How many cakes are glowing at this time, and how many have their everyday tiny flames.
fn cakes(tab: BrowserTab, time: Str) -> (Int, Int) {
  set_clock(tab, time)
  (
    tab.count(css(".candlelight:has(.glow):has(.flame)")),
    tab.count(css(".scenery .flame[d^='M339']")),
  )
}

test "the candles burn for just their twenty minutes, and a party without keeps its old cake" {
  tab = open_tab("/?party=7")
  expect ["9:29", "9:30", "9:49", "9:50"].map(time => cakes(tab, time))
    == [(0, 0), (1, 0), (1, 0), (0, 0)]
  tab.click("No. 7: Soirée")
  tab.click("Party {each(1, 9, 27)}")
  expect ["9:29", "9:40", "9:45"].all(time => cakes(tab, time) == (0, 1))
}

test "in every party, the candles show no guest's look or deed, and no hat on a peg" {
  set_time_limit(120s)
  number = each(7..=planner.party_count)
  party = planner.plan(number)
  if not party.has_candles() { return }
  tab = open_tab("/?party={number}")
  for minute in 150..170 {
    expect notice(tab, "dining", words.time(minute)) == "Make a wish!"
    diners = ".traveler[aria-label*='in the dining room']"
    count = party.visits().count(it => it.is_here_at(minute) and it.room_at(minute) == :dining)
    expect tab.count(css("{diners}[aria-label$='too dark to see']")) == count
    expect tab.count(
      css(
        "{diners} :is(.figure, .noise), [data-hat=cone]:not(.figure *), [data-hat=crown]:not(.figure *)"
      )
    ) == 0
  }
}

// Pip lives visits B, C, D and A. At 9:40, C and D are both in the dining room.
test "someone who lives the night sees only themselves by candlelight, as in any dark room" {
  set_time_limit(120s)
  tab = open_tab("/?party=7")
  tab.set_frame_rate(10)
  save_as_solved(tab, [7], guests: [:pip])
  choose_guest(tab, 2)
  tab.click("Live the night as Pip")
  expect becomes_true(60s, () => tab.count(css(".traveler[aria-label^='Pip C'] .halo")) == 1)
  expect notice(tab, "dining", "9:40") == "Make a wish!"
  expect tab.texts(css(".traveler[aria-label*='in the dining room']:has(.figure) .letter")) == ["C"]
  expect tab.count(css(".traveler[aria-label$='in the dining room: too dark to see']")) == 2
}

test "the glow stays in the dining room, and the wish overlaps no other words and no flame" {
  set_time_limit(120s)
  tab = open_tab("/?party=7")
  tab.resize(each(320, 2400), 800)
  set_clock(tab, "9:40")
  room = tab.bounding_box(css(".darkness[data-room=dining] > rect"))
  glow = tab.bounding_box(css(".glow"))
  expect room.x <= glow.x and glow.x + glow.width <= room.x + room.width

  wish = tab.bounding_box(css(".wish"))
  others = tab.bounding_boxes(css("#house text:not(.wish), .candlelight .flame"))
  expect others.size >= 10 and not others.any(other => wish.overlaps(other))
}

test "the chart has one flame, inside the dining room's twenty dark minutes" {
  set_time_limit(120s)
  tab = open_tab("/?party=7")
  tab.resize(each(320, 1280), 800)
  dark = tab.bounding_box(css(".blackout[x='120'][y='150'][width='60'][height='20']"))
  expect tab.count(css(".chart-flame")) == 1
  flame = tab.bounding_box(css(".chart-flame"))
  expect dark.x < flame.x and flame.x + flame.width < dark.x + dark.width
  expect dark.y < flame.y and flame.y + flame.height < dark.y + dark.height
  expect flame.height >= 10.0
}

test "How to play says what the candles are" {
  tab = open_tab("/")
  tab.click("How to play")
  expect tab.has_text(
    css("dialog[aria-label='How to play']"),
    "from 9:30 to 9:50 for the birthday candles",
  )
}

// Mabel C is the first visit that she lives in party 17.
test "an album from before the candles keeps its star, and a photo that they've moved" {
  var pages: List<Text> = [`"17/mabel": {"order": [3, 2, 0, 4, 1], "watched": [0]}`]
  for (guest, lived) in [
    ("mabel", "0, 1, 2, 3, 4"), ("otto", "0, 1, 2, 3, 4"), ("pip", "0, 1, 2, 3"),
    ("ida", "0, 1, 2"),
  ] {
    pages.push("\"7/{guest}\": \{\"order\": [{lived}], \"is_settled\": true}")
  }

  tab = open_blank_tab()
  tab.store(:local, "album", `{"pages": {` + pages.join(", ") + `}}`)
  tab.visit("/?party=17")
  expect order(tab) == "BACED"
  expect tab.texts(css(".visits li:nth-child(3) .photo:last-child figcaption"))
    == ["Jumps after 9:29"]
  tab.click("No. 17: Soirée")
  expect tab.texts(css(".parties .done")) == ["7★"]
  tab.click("Party 7, solved with no paradoxes")
  expect tab.count(css(".tick")) == 4
}

// Before the candles, this order's paradox was the jump from B to D, so it gave B's second photo.
test "a paradox that the candles have moved gives its photo when it's checked again" {
  tab = open_blank_tab()
  page = `{"order": [0, 2, 1, 3], "watched": [0], "refused": [[0, 2, 1, 3]]}`
  tab.store(:local, "album", `{"pages": {"7/pip": ` + page + `}}`)
  tab.visit("/?party=7")
  choose_guest(tab, 2)
  blank = css(".visits li:nth-child(2) .photo.blank")
  expect order(tab) == "BDCA" and tab.count(blank) == 1
  tab.click("Check this order")
  expect verdict(tab)
    == "Paradox! Pip leaves D with a blob of icing, but starts C without. Marks never come off."
  expect tab.count(blank) == 0
  expect tab.stored(:local, "album") is some(saved) and saved.contains(`"refused":[[0,2,1,3]]`)
}
