import test_tabs { css, open_blank_tab, wait }

test "the trunk is full of water" with test_tabs {
  set_time_limit(3m)
  tab = open_blank_tab()
  tab.add_gpu()
  tab.resize(610, 610)
  tab.visit("/")
  wait(50ms)
  trunk = List.filled_by(20, k => tab.color_at(css("canvas"), 295.0 + F64(k), 410.0))
  expect trunk.any(color => color.b > 180 and color.r < 120)
}
