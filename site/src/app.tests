import test_tabs { open_tab, role }

test "the saucer's lone mark is painted above its center, and not below" with test_tabs {
  tab = open_tab("/")
  saucer = role(:img, "Saucer at rest")
  expect tab.color_at(saucer, 200.0, 154.0).r < 100
  expect tab.color_at(saucer, 220.0, 266.0).r > 180
}
