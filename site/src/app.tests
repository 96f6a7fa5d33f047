import test_tabs { BrowserTab, css, open_blank_tab, open_tab, wait }

with test_tabs

fn open_plain() -> BrowserTab {
  tab = open_blank_tab()
  tab.add_gpu()
  tab.resize(640, 400)
  tab.visit("/")
  wait(50ms)
  tab
}

test "the plain is the color of dry grass" {
  color = open_plain().color_at(css("canvas"), 320.0, 200.0)
  expect color.r > color.g > color.b and color.r > 120
}

test "a browser with no GPU is told so" {
  expect open_tab("/").is_visible("This page needs WebGPU.")
}
