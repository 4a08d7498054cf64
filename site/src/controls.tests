import test_tabs { BrowserTab, css, open_tab, role }
import ./chart_helpers { bar, wait_for_chart }
import ./helpers { enter, figures, is_untouched, kind, open_plan, press, saved_plan, small_plan }
import ./rooms { Pillar }

with test_tabs

test "a name that's too long stays in its field, so that it can be shortened" {
  tab = open_plan(small_plan([kind(0, "Town", 2)]))
  tab.click("Bikes")
  tab.click("Change Town")
  enter(tab, "Name", "Town bike with a crate in front")
  expect tab.value("Name") == "Town bike with a crate in front"
}

// Calls `check` with the label of each field that's typed in, while that's on show.
fn with_each_field(check: fn(BrowserTab, Str)) {
  var plan = small_plan([kind(0, "Town", 2)])
  plan.room.pillars.push(Pillar { x: 5000, y: 5000 })
  tab = open_plan(plan)
  for subject in ["Racks", "Room", "Bikes"] {
    tab.click(subject)
    if subject == "Bikes" { tab.click("Change Town") }
    others: List<Text> = match subject {
      "Room" => ["Pillar 1 from the left wall", "Pillar 1 from the top wall"]
      "Bikes" => ["Number of Town", "Name", "Own slot"]
      else => []
    }

    fields = tab.texts(css(".dial .name")) + others

    // What's typed in a sign's field only searches the mix, so there's nothing for it to refuse.
    typed_in = css("aside input:not([type=range], [type=checkbox], #reserved-for)")
    expect fields.size == tab.count(typed_in)
    for field in fields { check(tab, field) }
  }
}

const refused_everywhere = "9999999999999999999999999999999"

test "each field keeps what it refuses, and is marked as wrong only until that's put right" {
  with_each_field((tab, field) => {
    good = tab.value(field)
    enter(tab, field, refused_everywhere)
    expect tab.value(field) == refused_everywhere and tab.count(role(:alert)) == 1
    expect tab.attribute(field, "aria-invalid") == "true"
    enter(tab, field, good)
    expect tab.value(field) == good and tab.count(role(:alert)) == 0
    expect tab.attribute(field, "aria-invalid") != "true" and tab.is_disabled("Undo")
  })
}

test "a refused amount stays through other edits, until one changes its limits" {
  tab = open_tab("/")
  enter(tab, "Slots", "60")
  expect tab.texts(role(:alert)) == ["Enter 1 to 53."] and is_untouched(tab)
  enter(tab, "From the top wall", "0.2")
  expect saved_plan(tab).room.rows[0].y == 200
  expect tab.value("Slots") == "60" and tab.texts(role(:alert)) == ["Enter 1 to 53."]
  enter(tab, "Spacing", "30")
  expect tab.value("Slots") == "40" and tab.count(role(:alert)) == 0
}

test "a refit ends the refusal of an own slot, but not that of a name" {
  set_time_limit(120s)
  (no_name, no_slot) = ("A name has 1 to 30 characters.", "The room has no such slot.")
  tab = open_tab("/")
  tab.click("Bikes")
  tab.click("Change E-bike")
  enter(tab, "Name", "")
  enter(tab, "Own slot", "E1")
  expect tab.texts(role(:alert)) == [no_name, no_slot] and is_untouched(tab)
  enter(tab, "Handlebar width", "60")
  expect saved_plan(tab).mix[2].bike.bar_width == 600
  expect tab.texts(role(:alert)) == [no_name, no_slot] and tab.value("Own slot") == "E1"

  wait_for_chart(tab)
  tab.click(bar("50 cm, all low"))
  expect tab.value("Own slot") == "" and tab.value("Name") == ""
  expect tab.texts(role(:alert)) == [no_name]
}

test "a press that takes the focus from a refused entry still counts" {
  tab = open_plan(small_plan([kind(0, "Town", 6)]))
  tab.type("Spacing", "3")
  press(tab, :mouse, "All low")
  expect figures(tab) == "6 3 3 3"
}

test "no field's message moves a control, or is cut off" {
  set_time_limit(120s)
  with_each_field((tab, field) => {
    (good, controls) = (tab.value(field), css("aside :is(button, input)"))
    tab.focus(field)
    before = tab.bounding_boxes(controls)
    enter(tab, field, refused_everywhere)
    expect tab.bounding_boxes(controls) == before

    (message, panel) = (tab.bounding_box(role(:alert)), tab.bounding_box(css("aside .stuck")))
    expect panel.x <= message.x and message.x + message.width <= panel.x + panel.width
    expect message.y + message.height <= panel.y + panel.height
    enter(tab, field, good)
  })
}
