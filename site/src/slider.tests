import test_tabs { BrowserTab, css }
import ./bikes { Bike }
import ./helpers {
  is_untouched, kind, open_on_phone, open_plan, press_at, saved_plan, short_row, small_plan,
  whole_page,
}
import ./rooms { Room, Row }

with test_tabs

table Stroke       | sets_it: Bool {
  away             | true
  away_and_back    | true
  released_outside | true
  tap              | true
  sideways_touch   | true
  interrupted_rest | false
  interrupted_drag | false
  swipe            | false
  slanting_swipe   | false
}

fn slide(tab: BrowserTab, slider: Str, stroke: Stroke) {
  tab.focus(slider)
  (least, most) = (number(tab.attribute(slider, "min")), number(tab.attribute(slider, "max")))
  travel = tab.bounding_box(slider).width - 16.0
  thumb = 8.0 + travel * (number(tab.value(slider)) - least) / (most - least)
  away = if thumb < travel / 2.0 { thumb + 60.0 } else { thumb - 60.0 }
  match stroke {
    :away | :away_and_back | :released_outside => {
      tab.point_at(slider, thumb, 8.0)
      tab.pointer_down()
      tab.point_at(slider, away, 8.0)
      if stroke is :away_and_back { tab.point_at(slider, thumb, 8.0) }
      if stroke is :released_outside { tab.point_at(slider, thumb, -100.0) }
      tab.pointer_up()
      return
    }
    :tap | :interrupted_rest => tab.finger_down(slider, away, 8.0)
    :sideways_touch | :interrupted_drag => {
      tab.finger_down(slider, thumb, 8.0)
      tab.finger_move(slider, away, 8.0)
    }
    :swipe | :slanting_swipe => {
      tab.finger_down(slider, away, 8.0)
      tab.finger_move(slider, if stroke is :swipe { away } else { thumb }, -80.0)
    }
  }

  if stroke is :interrupted_rest | :interrupted_drag { tab.cancel_touch() } else { tab.finger_up() }
}

fn number(text: Text?) -> F64 { text?.to_float() else panic("it isn't a number") }

fn top_of_page(tab: BrowserTab) -> F64 { tab.bounding_box(whole_page).y }

test "a slider that's dragged away and back saves what it then shows" {
  // 56 cm is between two of the slider's steps, so it starts at 55.
  tab = open_plan(small_plan([], rows: [Row { ..short_row, spacing: 560 }]))
  at_55 = 8.0 + (tab.bounding_box("Spacing slider").width - 16.0) * 250.0 / 600.0
  tab.point_at("Spacing slider", at_55, 8.0)
  tab.pointer_down()
  tab.point_at("Spacing slider", at_55 + 60.0, 8.0)
  tab.point_at("Spacing slider", at_55, 8.0)
  tab.pointer_up()
  expect tab.value("Spacing") == "55"
  tab.reload()
  expect tab.value("Spacing") == "55"
}

test "a slider saves what it shows when it's let go, and a scroll or an interruption saves nothing" {
  set_time_limit(5m)
  stroke = each(Stroke.all)

  // Every length is between two of its slider's steps.
  row = Row { ..short_row, x: 1010, y: 510, spacing: 560, lift: 303 }
  var plan = small_plan([kind(0, "Town", 2, bike: Bike { bar_width: 562, bar_height: 1052 })])
  plan.room = Room { width: 8010, depth: 6010, rows: [row] }
  tab = open_plan(plan)
  var tried = 0
  for subject in ["Racks", "Room", "Bikes"] {
    tab.click(subject)
    if subject == "Bikes" { tab.click("Change Town") }
    labels = tab.texts(css(".dial .name"))
    expect labels.size == tab.count(css("aside [type=range]"))
    for label in labels {
      (saved, thumb) = (tab.stored(:local, "plan"), tab.value("{label} slider"))
      slide(tab, "{label} slider", stroke)
      tab.click("Download this plan")
      expect tab.downloads().last()?.text() == tab.stored(:local, "plan")

      // These two end where they began, which only changes an amount that was between steps.
      if stroke is not (:away_and_back | :released_outside) {
        expect (tab.stored(:local, "plan") != saved) == stroke.sets_it
        expect (tab.value("{label} slider") != thumb) == stroke.sets_it
      }

      tried += 1
    }
  }

  expect tried == 9 and tab.is_enabled("Undo") == stroke.sets_it
  expect (saved_plan(tab) != plan) == stroke.sets_it

  // No gesture leaves a slider deaf to the keys.
  before = tab.stored(:local, "plan")
  tab.press_in("Handlebar height slider", "end")
  expect tab.stored(:local, "plan") != before
}

test "a swipe that starts on a slider scrolls the page, and leaves the station as it was" {
  set_time_limit(120s)
  (subject, field, amount) = each(("Racks", "Spacing", "37.5"), ("Room", "Width", "20"))
  tab = open_on_phone()
  tab.tap(subject)
  tab.finger_down("{field} slider", 250.0, 8.0)
  before = top_of_page(tab)
  tab.finger_move("{field} slider", 250.0, -142.0)
  tab.finger_up()
  expect top_of_page(tab) < before - 100.0
  expect tab.value(field) == amount and is_untouched(tab)
  tab.reload()
  expect tab.value("Slots") == "40" and is_untouched(tab)
}

test "a finger's sideways drag sets a slider as one step, unless it's interrupted" {
  set_time_limit(120s)
  tab = open_on_phone()
  tab.finger_down("Spacing slider", 48.0, 8.0)
  tab.finger_move("Spacing slider", 245.0, 8.0)
  expect (tab.value("Slots"), tab.value("Spacing")) == ("26", "75")
  if each(true, false) {
    tab.cancel_touch()
    expect is_untouched(tab)
  } else {
    tab.finger_up()
    expect saved_plan(tab).room.rows[0].spacing == 750
    tab.tap("Undo")
  }

  expect (tab.value("Slots"), tab.value("Spacing"), tab.value("Spacing slider"))
    == ("40", "37.5", "375")
  expect tab.is_disabled("Undo")
}

test "a slider that has been scrolled from takes the next tap, as one step" {
  set_time_limit(120s)
  tab = open_on_phone()
  tab.finger_down("Spacing slider", 250.0, 8.0)
  before = top_of_page(tab)
  tab.finger_move("Spacing slider", 250.0, -142.0)
  tab.finger_up()
  expect top_of_page(tab) < before - 100.0 and is_untouched(tab)

  right_end = tab.bounding_box("Spacing slider").width - 4.0
  press_at(tab, :finger, "Spacing slider", right_end, 8.0, 0s)
  expect (tab.value("Slots"), tab.value("Spacing")) == ("22", "90")
  tab.tap("Undo")
  expect (tab.value("Slots"), tab.value("Spacing")) == ("40", "37.5") and tab.is_disabled("Undo")
}
