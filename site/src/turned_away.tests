import test_tabs { css }
import ./bikes { Bike }
import ./helpers { kind, open_plan, open_six_bikes, small_plan, staff_plan }

with test_tabs

fn listed(mix: List<Kind>) -> List<Text> {
  open_plan(small_plan(mix)).texts(css(".turned-away li"))
}

test "the bikes that are turned away are listed with the reason" {
  expect listed([kind(3, "Unseen", 0), kind(0, "Town bike", 8)])
    == ["Town bike: 2 of 8 No slot is empty."]
  expect listed([kind(0, "E-bike", 4, bike: Bike { is_heavy: true })])
    == ["E-bike: 1 of 4 They'd fit a high slot, but are too heavy."]
  expect listed([kind(0, "Wide", 5, bike: Bike { bar_width: 700, is_heavy: true })])
    == ["Wide: 2 of 5 They don't fit any empty slot."]
}

test "a crowd gets some pictures and a count of the rest" {
  tab = open_plan(small_plan([kind(0, "Town bike", 40)]))
  expect tab.count(css(".turned-away .portrait")) == 24 and tab.is_visible("and 10 more")
}

test "the list says when nobody was turned away" {
  expect open_six_bikes().is_visible("Nobody was turned away.")
}

test "each of a full mix's kinds is listed with its own count" {
  mix = List.filled_by(10, at => kind(9 - at, "Kind {at}", at + 1))
  expect open_plan(small_plan(mix, rows: [])).texts(css(".turned-away b"))
    == List.filled_by(10, at => "Kind {at}: {at + 1} of {at + 1}")
}

test "a sign is the reason if it's all that keeps a bike out of an empty slot" {
  expect open_plan(staff_plan(2, 6)).texts(css(".turned-away li"))
    == ["Town: 2 of 6 They'd fit a slot that's reserved for other bikes."]
  expect open_plan(staff_plan(4, 6)).texts(css(".turned-away li"))
    == ["Town: 2 of 6 No slot is empty."]
}
