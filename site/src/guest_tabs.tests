// The guests' tabs are the list of who is left to solve, so all of them have to show.
import test_tabs { BrowserTab, css, open_tab }
import ./helpers { choose_guest, save_as_solved }
import ./rules/life { Guest }
import ./rules/planner

with test_tabs

fn expect_whole_tabs(tab: BrowserTab, count: Int, width: Int) {
  row = tab.bounding_box(css("[role=tablist]"))
  boxes = tab.bounding_boxes(css("[role=tab]"))
  expect boxes.size == count and 0.0 <= row.x and row.x + row.width <= F64(width)
  for box in boxes {
    expect row.x <= box.x and box.x + box.width <= row.x + row.width
  }

  expect not tab.overflows_horizontally(css("html, [role=tablist], [role=tab]"))
}

test "Doctor Zed's tab shows when he's the last to solve, before and after Next guest" {
  set_time_limit(120s)
  tab = open_tab("/?party=21")
  width = each(320, 360, 390, 1024)
  tab.resize(width, 768)
  save_as_solved(tab, [21], guests: [:mabel, :otto, :pip])
  expect_whole_tabs(tab, 5, width)
  expect tab.count(css("[role=tab] .tick")) == 4
  expect tab.count(css("[role=tab]:last-child .tick")) == 0
  tab.click("Next guest")
  expect_whole_tabs(tab, 5, width)
  expect tab.texts(css("[role=tab][aria-selected=true]")) == ["Doctor Zed"]
}

// The widths include both sides of each place where the styles change.
test "at any width, whoever is solved or chosen, each tab is whole and the chosen one is named" {
  set_time_limit(240s)
  party = each(1, 7, 21)
  guests = Guest.all[..planner.kind_of(party).visits.size]
  tab = open_tab("/?party={party}")
  save_as_solved(tab, [party], guests: each(guests[..0], guests))
  for index, guest in guests {
    choose_guest(tab, index)
    for width in [320, 360, 390, 430, 720, 721, 800, 980, 981, 1024, 1150, 1151, 1920] {
      tab.resize(width, 768)
      expect_whole_tabs(tab, guests.size, width)

      // A name that's hidden is still in the text, and a portrait and a tick take under 80 pixels.
      chosen = css("[role=tab][aria-selected=true]")
      expect tab.texts(chosen) == [guest.title] and tab.bounding_box(chosen).width > 100.0
    }
  }
}
