// Going on to another guest or party, which changes what's under the finger.
import test_tabs { BrowserTab, css, wait }
import ./helpers { open_on_a_touch_screen, page_top, save_as_solved, verdict }

with test_tabs

const chosen_tab = "[role=tab][aria-selected=true]"
const first_card = ".visits > li:first-child"

// Scrolling stops at whole pixels, so half of one may be left over.
fn is_on_screen(tab: BrowserTab, selector: Str, height: Int) -> Bool {
  box = tab.bounding_box(css(selector))
  box.y >= -0.5 and box.y + box.height <= F64(height) + 0.5
}

fn middle_of(tab: BrowserTab, target: Str) -> (F64, F64) {
  box = tab.bounding_box(target)
  (box.x + box.width / 2.0, box.y + box.height / 2.0)
}

// Taps a spot of the screen, whatever is there.
fn tap_at(tab: BrowserTab, spot: (F64, F64)) {
  tab.finger_down(css("main"), spot.0, spot.1 - page_top(tab))
  tab.finger_up()
}

fn has_saved_a_paradox(tab: BrowserTab) -> Bool {
  (tab.stored(:local, "album") else "").contains(`"refused":[[`)
}

test "Next guest shows Otto's tab and first card, and a second tap there checks nothing" {
  set_time_limit(120s)
  tab = open_on_a_touch_screen(41)
  save_as_solved(tab, 41, [:mabel])
  tab.scroll_by("Next guest", 0.0, 5000.0)
  spot = middle_of(tab, "Next guest")
  tap_at(tab, spot)
  are_shown = [chosen_tab, first_card].all(part => is_on_screen(tab, part, 844))
  wait(600ms)
  tap_at(tab, spot)
  expect verdict(tab).starts_with("Drag the visits") and not has_saved_a_paradox(tab)
  expect are_shown and tab.texts(css(chosen_tab)) == ["Uncle Otto"]
  expect tab.texts(css("{first_card} .tag")) == ["A"]

  tab.tap("Check this order")
  expect verdict(tab)
    == "Paradox! Otto leaves B with muddy legs, but starts C without. Marks never come off."
  expect has_saved_a_paradox(tab)
}
