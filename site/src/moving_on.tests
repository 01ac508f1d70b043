// Going on to another guest or party, which changes what's under the finger.
import test_tabs { BrowserTab, css, open_tab, wait }
import ./helpers { choose_guest, open_on, page_top, save_as_solved, verdict }
import ./rules/life { Guest }

with test_tabs

const chosen_tab = "[role=tab][aria-selected=true]"
const first_card = ".visits > li:first-child"

// Scrolling stops at whole pixels, so half of one may be left over.
fn is_on_screen(tab: BrowserTab, selector: Str, height: Int) -> Bool {
  box = tab.bounding_box(css(selector))
  box.y >= -0.5 and box.y + box.height <= F64(height) + 0.5
}

fn middle_of(tab: BrowserTab, target: Str) -> (F64, F64) {
  box = tab.bounding_box(target)
  (box.x + box.width / 2.0, box.y + box.height / 2.0)
}

// Taps a spot of the screen, whatever is there.
fn tap_at(tab: BrowserTab, spot: (F64, F64)) {
  tab.finger_down(css("main"), spot.0, spot.1 - page_top(tab))
  tab.finger_up()
}

fn has_saved_a_paradox(tab: BrowserTab) -> Bool {
  (tab.stored(:local, "album") else "").contains(`"refused":[[`)
}

test "Next guest goes to the first guest who's unsolved, even if they come before this one" {
  set_time_limit(120s)
  tab = open_tab("/?party=7")
  save_as_solved(tab, [7], guests: [:pip])
  choose_guest(tab, 2)
  tab.click("Next guest")
  expect tab.texts(css(chosen_tab)) == ["Aunt Mabel"]
}

test "Next guest shows Otto's tab and first card, and a second tap there checks nothing" {
  set_time_limit(120s)
  tab = open_on(:phone, 41)
  save_as_solved(tab, [41], guests: [:mabel])
  tab.scroll_by("Next guest", 0.0, 5000.0)
  spot = middle_of(tab, "Next guest")
  tap_at(tab, spot)
  are_shown = [chosen_tab, first_card].all(part => is_on_screen(tab, part, 844))
  wait(600ms)
  tap_at(tab, spot)
  expect verdict(tab).starts_with("Drag the visits") and not has_saved_a_paradox(tab)
  expect are_shown and tab.texts(css(chosen_tab)) == ["Uncle Otto"]
  expect tab.texts(css("{first_card} .tag")) == ["A"]

  tab.tap("Check this order")
  expect verdict(tab)
    == "Paradox! Otto leaves B with muddy legs, but starts C without. Marks never come off."
  expect has_saved_a_paradox(tab)
}

// A window for each way that the album is laid out, and a party for each length of page.
test "Next guest brings the tab and first card on screen, and moves nothing if they're there" {
  set_time_limit(240s)
  (party, solved) = each((1, 2), (21, 3), (45, 3))
  tab = open_on(:phone, party)
  save_as_solved(tab, [party], guests: Guest.all[..solved])
  var stayed = 0
  for (width, height) in [(320, 568), (390, 844), (844, 390), (800, 1100), (1024, 768)] {
    tab.resize(width, height)
    for scroll in [0.0, 5000.0] {
      choose_guest(tab, 0)
      tab.scroll_by("Next guest", 0.0, scroll)
      tab.hover("Next guest")
      were_shown = [chosen_tab, first_card].all(part => is_on_screen(tab, part, height))
      top = page_top(tab)
      tab.tap("Next guest")
      wait(1s)
      expect [chosen_tab, first_card].all(part => is_on_screen(tab, part, height))
      if were_shown {
        expect page_top(tab) == top
        stayed += 1
      }
    }
  }

  expect stayed > 0
}

// How far the page goes on below the album, when it's scrolled to its end.
fn room_below_album(tab: BrowserTab, height: Int) -> F64 {
  tab.scroll_by(css(".album footer"), 0.0, 5000.0)
  album = tab.bounding_box(css(".album"))
  F64(height) - (album.y + album.height)
}

test "a shorter page keeps spare room at its foot, until the viewer scrolls away from it" {
  set_time_limit(120s)
  tab = open_tab("/?party=45")
  tab.resize(390, 1100)
  save_as_solved(tab, [45], guests: [:mabel, :otto, :pip])
  margin = room_below_album(tab, 1100)
  tab.click("Next guest")
  expect tab.texts(css(chosen_tab)) == ["Granny Ida"] and room_below_album(tab, 1100) > 300.0
  tab.scroll_by(css(".album footer"), 0.0, -5000.0)
  wait(1s)
  expect page_top(tab) == 0.0

  // Scrolling stops at whole pixels.
  expect (room_below_album(tab, 1100) - margin).abs() < 1.0 and margin < 11.0
}

test "a second click of the mouse after Next guest checks nothing, and a later one does" {
  set_time_limit(120s)
  tab = open_tab("/?party=41")
  tab.resize(600, 900)
  save_as_solved(tab, [41], guests: [:mabel])
  tab.scroll_by("Next guest", 0.0, 5000.0)
  tab.point_at("Next guest", tab.bounding_box("Next guest").width / 2.0, 6.0)
  click_in_place(tab)
  wait(600ms)
  click_in_place(tab)
  expect tab.is_focused("Check this order")
  expect verdict(tab).starts_with("Drag the visits") and not has_saved_a_paradox(tab)
  wait(1500ms)
  click_in_place(tab)
  expect verdict(tab)
    == "Paradox! Otto leaves B with muddy legs, but starts C without. Marks never come off."
}

fn click_in_place(tab: BrowserTab) {
  tab.pointer_down()
  tab.pointer_up()
}

type Way = next_guest | next_party | meeting | list_of_parties

// Taps a button that changes the page, and returns the spot. Check is then scrolled to that spot,
// so that this doesn't depend on which layouts happen to put it there.
fn bring_check_under_finger(tab: BrowserTab, way: Way) -> (F64, F64) {
  (solved, button): (List<Guest>, Text) = match way {
    :next_guest => ([:mabel], "Next guest")
    :next_party => (Guest.all[..4], "On to party 42")
    :meeting => ([:otto], css(".diary ol li:first-child button"))
    :list_of_parties => ([], "Party 42")
  }

  save_as_solved(tab, [41], guests: solved)
  if way == :list_of_parties { tab.tap("No. 41: Reunion") } else { scroll_to(tab, button, 760.0) }
  spot = middle_of(tab, button)
  tab.tap(button)
  scroll_to(tab, "Check this order", spot.1)
  check = tab.bounding_box("Check this order")
  expect check.x < spot.0 < check.x + check.width and check.y < spot.1 < check.y + check.height
  spot
}

// Scrolls the target's middle as near to this height of the screen as it will go.
fn scroll_to(tab: BrowserTab, target: Str, y: F64) {
  tab.hover(target)
  tab.scroll_by(target, 0.0, middle_of(tab, target).1 - y)
}

test "whatever brings Check under a finger, taps there count only once a second has passed" {
  set_time_limit(240s)
  tab = open_on(:phone, 41)
  spot = bring_check_under_finger(tab, each(Way.all))
  wait(600ms)
  tap_at(tab, (spot.0 + 10.0, spot.1 - 5.0))

  // This one lands within the second, and lifts after it.
  wait(350ms)
  tab.finger_down(css("main"), spot.0, spot.1 - page_top(tab))
  wait(100ms)
  tab.finger_up()
  expect verdict(tab).starts_with("Drag the visits") and not has_saved_a_paradox(tab)

  tap_at(tab, spot)
  expect verdict(tab).starts_with("Paradox!") and has_saved_a_paradox(tab)
}

test "a Check by the keys, or on another spot, counts however soon it comes" {
  set_time_limit(120s)
  tab = open_on(:phone, 41)
  spot = bring_check_under_finger(tab, :next_guest)
  wait(600ms)
  tap_at(tab, spot)
  each(tab.press_in("Check this order", "enter"), tap_at(tab, (spot.0 + 70.0, spot.1)))
  expect verdict(tab).starts_with("Paradox!")
}

test "a Check counts straight after a press on the card just above it" {
  set_time_limit(120s)
  tab = open_on(:phone, 1)
  scroll_to(tab, "Check this order", 700.0)
  check = tab.bounding_box("Check this order")
  tap_at(tab, (check.x + 50.0, check.y - 25.0))
  wait(600ms)
  tap_at(tab, (check.x + 50.0, check.y + 10.0))
  expect verdict(tab).starts_with("Paradox!")
}

test "a tap on the cards doesn't cut short the second that follows Next guest" {
  set_time_limit(120s)
  tab = open_on(:phone, 41)
  spot = bring_check_under_finger(tab, :next_guest)
  wait(400ms)
  tap_at(tab, (spot.0, tab.bounding_box("Check this order").y - 25.0))
  wait(400ms)
  tap_at(tab, spot)
  expect tab.is_focused("Check this order") and verdict(tab).starts_with("Drag the visits")
}
