// The guests' tabs are the list of who is left to solve, so all of them have to show.
import test_tabs { BrowserTab, css, open_tab }
import ./helpers { save_as_solved }

with test_tabs

fn expect_whole_tabs(tab: BrowserTab, count: Int, width: Int) {
  row = tab.bounding_box(css("[role=tablist]"))
  boxes = tab.bounding_boxes(css("[role=tab]"))
  expect boxes.size == count and 0.0 <= row.x and row.x + row.width <= F64(width)
  for box in boxes {
    expect row.x <= box.x and box.x + box.width <= row.x + row.width
  }

  expect not tab.overflows_horizontally(css("html, [role=tablist], [role=tab]"))
}

test "Doctor Zed's tab shows when he's the last to solve, before and after Next guest" {
  set_time_limit(120s)
  tab = open_tab("/?party=21")
  width = each(320, 360, 390, 1024)
  tab.resize(width, 768)
  save_as_solved(tab, 21, [:mabel, :otto, :pip])
  expect_whole_tabs(tab, 5, width)
  expect tab.count(css("[role=tab] .tick")) == 4
  expect tab.count(css("[role=tab]:last-child .tick")) == 0
  tab.click("Next guest")
  expect_whole_tabs(tab, 5, width)
  expect tab.texts(css("[role=tab][aria-selected=true]")) == ["Doctor Zed"]
}
