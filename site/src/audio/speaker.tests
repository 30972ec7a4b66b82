import test_tabs { css, open_tab, wait }

test "the browser's own audio takes a tune, and another that cuts it short" with test_tabs {
  tab = open_tab("/")
  expect tab.bounding_box("Ring the bell").width > 0.0  // Asking for a layout brings in Chromium.
  for _ in 0..2 {
    tab.click("Ring the bell")
    wait(300ms)
    expect tab.count(css(".score .bar.lit")) == 1
  }
}
