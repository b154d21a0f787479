import test_tabs { css, open_blank_tab, open_tab, wait }

with test_tabs

test "a browser with no GPU is told what it needs" {
  expect open_tab("/").is_visible("This page needs WebGPU.")
}

test "the first screen has a bright sky over a dark lake" {
  tab = open_blank_tab()
  tab.add_gpu()
  tab.resize(896, 560)
  tab.visit("/")
  wait(50ms)
  (sky, lake) = (tab.color_at(css("canvas"), 600.0, 10.0), tab.color_at(css("canvas"), 20.0, 500.0))
  expect sky.b > 200 and lake.r < 130 and lake.b > lake.r
}
