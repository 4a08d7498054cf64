import test_tabs { BrowserTab }
import ./helpers { open_plan, short_row, small_plan }
import ./rooms { Row }

with test_tabs

test "a slider that's dragged away and back saves what it then shows" {
  // 56 cm is between two of the slider's steps, so it starts at 55.
  tab = open_plan(small_plan([], rows: [Row { ..short_row, spacing: 560 }]))
  at_55 = 8.0 + (tab.bounding_box("Spacing slider").width - 16.0) * 250.0 / 600.0
  tab.point_at("Spacing slider", at_55, 8.0)
  tab.pointer_down()
  tab.point_at("Spacing slider", at_55 + 60.0, 8.0)
  tab.point_at("Spacing slider", at_55, 8.0)
  tab.pointer_up()
  expect tab.value("Spacing") == "55"
  tab.reload()
  expect tab.value("Spacing") == "55"
}
