import test_tabs { css, open_tab }

test "the first visit shows a room, whose drawing agrees with its figures" with test_tabs {
  tab = open_tab("/")
  [advertised, usable, lost, turned_away] =
    tab.texts(css(".figures dd")).filter_map(it => it.to_int()) else panic("a figure is missing")

  parked = tab.count(css("#floor-plan .bike"))
  expect advertised == 100 and tab.count(css("#floor-plan .slot")) == 100
  expect usable == parked + tab.count(css("#floor-plan .spare"))
  expect lost == tab.count(css("#floor-plan .lost")) and lost > 0
  expect parked + turned_away == 100
}
