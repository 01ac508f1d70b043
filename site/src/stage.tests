import test_tabs { css, open_tab }

with test_tabs

// At this size the stage is 410 pixels high, so a pixel is one unit of the drawing.
test "the buttons slide a room at a time, and stop at the ends of the house" {
  tab = open_tab("/")
  tab.resize(1000, 932)
  for _ in 0..4 {
    if not tab.is_disabled("Slide left") { tab.click("Slide left") }
  }

  expect tab.attribute(css("#house"), "viewBox") == "0.0 0 999.8 410"
  tab.click("Slide right")
  expect tab.attribute(css("#house"), "viewBox") == "480.0 0 999.8 410"
  tab.click("Slide right")
  tab.click("Slide right")
  expect tab.attribute(css("#house"), "viewBox") == "1400.2 0 999.8 410"
  expect tab.is_disabled("Slide right")
}
