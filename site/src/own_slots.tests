import test_tabs { BrowserTab, css, open_tab, role, wait }
import ./bikes { Bike }
import ./chart_helpers { bar, room_as_it_is, wait_for_chart }
import ./examples
import ./helpers {
  causes, drawn, enter, figures, five_slot_plan, kind, open_plan, open_text, owning, saved_plan,
  short_row, small_plan, with_own_slot,
}
import ./plans { Plan }
import ./rooms { Pillar, Row }

// The id of the kind that's in each slot.
fn picture(own: OwnSlots) -> Text {
  own.holders.map(it => it.map(id => "{id}") else ".").join("")
}

fn in_row(mix: List<Kind>, row: Row = short_row) -> OwnSlots {
  OwnSlots(small_plan(mix, rows: [row]).room, mix)
}

test "one bike of each kind is put in its own slot, and a kind with no bikes holds none" {
  own = in_row([
    owning("A2", kind(4, "Away", 0)),
    owning("A5", kind(3, "Staff", 9)),
    kind(2, "Town", 9),
    owning("A2", kind(0, "Post", 1)),
  ])

  expect picture(own) == ".0..3." and own.hindrances == [none, none, none, none]
}

test "an own slot has to be there, be open to the kind, and be low if the bike is heavy" {
  heavy = kind(1, "Heavy", 1, bike: Bike { is_heavy: true })
  (name, sign, why) = each(
    ("A7", rooms.Sign(), Hindrance.no_such_slot),
    ("B1", [], :no_such_slot),
    ("A1", [0], :reserved),
    ("A2", [0], :reserved),
    ("A2", [0, 1], :too_heavy),
  )

  own = in_row([kind(0, "Town", 1), owning(name, heavy)], row: Row { ..short_row, sign })
  expect picture(own) == "......" and own.hindrances == [none, why]
}

test "the kind that's first in the mix gets a slot that two want, whatever their ids" {
  own = in_row([owning("A3", kind(7, "First", 1)), owning("A3", kind(0, "Second", 1))])
  expect picture(own) == "..7..." and own.hindrances == [none, :taken(by: 7)]
}

test "a bike that would hit an earlier kind's gives way, and is then in nobody's way" {
  mix = ["A2", "A3", "A4"].map(name => owning(name, kind(Int(name[1] - '0'), "Bike", 1)))
  own = in_row(mix, row: Row { ..short_row, pattern: :flat })
  expect picture(own) == ".2.4.." and own.hindrances.count(it => it is not none) == 1
  expect own.hindrances[1] is some(:no_fit(hit)) and hit.obstacle == :bike(1, :handlebars)
}

test "a bike that couldn't roll out of its own slot isn't put in it, and its weight isn't blamed" {
  var plan = small_plan([owning("A2", kind(0, "Heavy", 1, bike: Bike { is_heavy: true }))])
  plan.room.pillars.push(Pillar { x: 1400, y: 3000 })
  own = OwnSlots(plan.room, plan.mix)
  expect picture(own) == "......"
  expect own.hindrances[0] is some(:no_fit(hit)) and hit.obstacle is :pillar
}

// The rest are tests of the page.
fn open_settings(plan: Plan, name: Str = "Staff") -> BrowserTab {
  tab = open_plan(plan)
  show_settings(tab, name)
  tab
}

fn show_settings(tab: BrowserTab, name: Str) {
  tab.click("Bikes")
  tab.click("Change {name}")
}

fn bar_for_room(tab: BrowserTab) -> Text {
  wait_for_chart(tab)
  tab.name_of(room_as_it_is)
}

test "a bike that's given a slot in its kind's settings is in it on each morning" with test_tabs {
  tab = open_settings(five_slot_plan(1, 6))
  expect tab.value("Own slot") == ""
  enter(tab, "Own slot", " a3 ")
  expect tab.value("Own slot") == "A3"
  for morning in 1..=5 {
    expect tab.is_visible("Morning {morning}") and drawn(tab) == "TTSTT"
    expect tab.texts(css(".turned-away li")) == ["Town: 2 of 6 No slot is empty."]
    tab.click("Another morning")
  }
}

test "the field shows a slot's name as the close-up does, even if it was already set"
    with test_tabs {
  tab = open_settings(with_own_slot(five_slot_plan(1, 6), 0, "A3"))
  enter(tab, "Own slot", " a3 ")
  expect tab.value("Own slot") == "A3" and tab.is_disabled("Undo")
  enter(tab, "Own slot", "  ")
  expect tab.value("Own slot") == "" and tab.count(role(:alert)) == 0
}

test "the kind's other bikes start at the first slot, and the extra ones have no own slot"
    with test_tabs {
  tab = open_settings(five_slot_plan(3, 0))
  enter(tab, "Own slot", "A4")
  expect drawn(tab) == "SSoSo"
}

test "a badly chosen own slot costs places, in the chart too" with test_tabs {
  var plan = five_slot_plan(1, 4)
  plan.room.rows[0].spacing = 400
  tab = open_settings(plan)
  expect drawn(tab).replace("S", "T") == "TxTxT" and figures(tab) == "5 3 2 2"
  expect bar_for_room(tab) == "The room as it is: 3 parked, with 3 of 5 places usable"
  enter(tab, "Own slot", "A2")
  expect drawn(tab) == "xSxTx" and causes(tab) == "3 to tight spacing"
  expect tab.texts(css(".turned-away b")) == ["Town: 3 of 4"]
  expect bar_for_room(tab) == "The room as it is: 2 parked, with 2 of 5 places usable"
  expect tab.is_visible("40 cm, all low: 2 parked, with 2 of 5 places usable")
}

test "an own slot in an open row is used, though another row is reserved for the kind"
    with test_tabs {
  var plan = five_slot_plan(2, 0)
  plan.room.rows.push(Row { ..plan.room.rows[0], id: 1, y: 4200, exit: :up, sign: [1] })
  tab = open_settings(plan)
  enter(tab, "Own slot", "A3")
  expect drawn(tab) == "ooSoo Soooo"
}

test "text that names no slot is refused, an empty field clears it, and Undo brings it back"
    with test_tabs {
  tab = open_settings(with_own_slot(five_slot_plan(1, 6), 0, "A3"))
  for text in ["A6", "A0", "B1", "3", "A3x"] {
    enter(tab, "Own slot", text)
    expect tab.texts(role(:alert)) == ["The room has no such slot."]
    expect drawn(tab) == "TTSTT" and tab.is_disabled("Undo")
  }

  enter(tab, "Own slot", "")
  expect tab.value("Own slot") == "" and tab.count(role(:alert)) == 0
  expect saved_plan(tab) == five_slot_plan(1, 6)
  tab.click("Undo")
  expect tab.value("Own slot") == "A3" and drawn(tab) == "TTSTT"
}

test "a refusal goes when a refit gives the room that slot" with test_tabs {
  tab = open_settings(five_slot_plan(1, 0))
  enter(tab, "Own slot", "A6")
  wait_for_chart(tab)
  expect tab.count(role(:alert)) == 1
  tab.click(bar("50 cm, all low"))
  expect tab.count(role(:alert)) == 0 and tab.value("Own slot") == ""
}

test "two kinds keep their own slots in the station, which then parks two fewer" with test_tabs {
  set_time_limit(120s)
  tab = open_settings(Plan { ..examples.station, morning: 1 }, name: "Mountain bike")
  expect bar_for_room(tab).contains(": 108 parked")
  enter(tab, "Own slot", "D2")
  tab.click("Change Shopper")
  enter(tab, "Own slot", "A11")
  expect bar_for_room(tab) == "The room as it is: 106 parked, with 108 of 130 places usable"
  for morning in 1..=5 {
    expect tab.is_visible("Morning {morning}")
    expect tab.count(css("[data-slot=D2] .kind-4, [data-slot=A11] .kind-7")) == 2
    tab.click("Another morning")
  }
}

fn remarks(tab: BrowserTab) -> List<Text> { tab.texts(css(".kinds .remark")) }

fn set_slots(tab: BrowserTab, slots: Str) {
  tab.click("Racks")
  enter(tab, "Slots", slots)
  show_settings(tab, "Staff")
}

fn expect_a5_to_be_missed(tab: BrowserTab) {
  expect drawn(tab) == "Sooo" and tab.value("Own slot") == "A5"
  expect tab.texts(css("li.kind-1 .remark"))
    == ["It can't have its own slot. The room has no slot A5."]
}

test "an own slot that has gone is kept and remarked on, and is used once it's back"
    with test_tabs {
  tab = open_settings(five_slot_plan(1, 0))
  enter(tab, "Own slot", "A5")
  set_slots(tab, "4")
  expect_a5_to_be_missed(tab)
  tab.reload()
  show_settings(tab, "Staff")
  expect_a5_to_be_missed(tab)

  tab.click("Download this plan")
  other = open_tab("/", browser: "other")
  open_text(other, tab.downloads()[0].text())
  show_settings(other, "Staff")
  expect_a5_to_be_missed(other)

  set_slots(tab, "5")
  expect drawn(tab) == "ooooS" and remarks(tab).is_empty()
}

test "an own slot outlasts a refit, and the removal of its row" with test_tabs {
  tab = open_settings(with_own_slot(five_slot_plan(1, 0), 0, "A5"))
  wait_for_chart(tab)
  tab.click(bar("70 cm, all low"))
  expect_a5_to_be_missed(tab)
  tab.click("Racks")
  tab.click("Remove row")
  tab.click("Bikes")
  expect remarks(tab) == ["It can't have its own slot. The room has no slot A5."]
  tab.click("Racks")
  tab.click("Add row")
  tab.click("Bikes")
  expect drawn(tab)[..5].ends_with("S") and remarks(tab).is_empty()
}

test "a kind's entry says what else keeps its bike out of its own slot" with test_tabs {
  rows: List<Row> = [
    short_row,
    Row { id: 1, x: 4000, y: 0, slots: 3, pattern: :flat, sign: [1] },
    Row { id: 2, x: 6000, y: 4000, slots: 2 },
  ]

  mix: List<Kind> = [
    owning("A1", kind(9, "Post", 1)),
    owning("A1", kind(8, "Late", 1)),
    owning("A4", kind(7, "Heavy", 1, bike: Bike { is_heavy: true })),
    owning("B1", kind(6, "Guest", 1)),
    owning("A2", kind(5, "Wide", 1, bike: Bike { bar_width: 900, bar_height: 850 })),
    owning("C1", kind(4, "Trapped", 1)),
    owning("D1", kind(3, "Away", 0)),
    owning("B3", kind(1, "Staff", 1)),
  ]

  tab = open_plan(small_plan(mix, rows: rows))
  tab.click("Bikes")
  expect remarks(tab).map(it => it.strip_prefix("It can't have its own slot. ") else "?") == [
    "“Post” already has A1.",
    "It's too heavy for A4, which is a high slot.",
    "B1 is in a row that's reserved for “Staff”.",
    "It doesn't fit A2. Its handlebars would hit the handlebars of the bike in A1, 105 to 109 cm above the floor.",
    "It doesn't fit C1. On its way out, its rear wheel would hit the wall.",
  ]

  expect [8, 7, 6, 5, 4].all(id => tab.count(css("li.kind-{id} .remark")) == 1)
}

test "a slot passes to the next kind that wants it when the first is removed" with test_tabs {
  tab = open_settings(with_own_slot(with_own_slot(five_slot_plan(1, 1), 0, "A3"), 1, "A3"))
  expect drawn(tab) == "ToSoo" and remarks(tab).size == 1
  tab.click("Remove this kind")
  expect drawn(tab) == "ooToo" and remarks(tab).is_empty()
}

test "a remark moves none of its kind's settings, and fits a phone with the widest name"
    with test_tabs {
  set_time_limit(120s)
  var plan = with_own_slot(five_slot_plan(1, 1), 0, "A3")
  plan.mix[0].name = "W".repeat(mixes.max_name)
  tab = open_settings(plan, name: "Town")
  tab.resize(360, 740)
  tab.focus("Own slot")
  controls = css(".kinds :is(button, input)")
  before = tab.bounding_boxes(controls)
  enter(tab, "Own slot", "A3")
  expect remarks(tab).size == 1 and tab.bounding_boxes(controls) == before
  expect not tab.overflows_horizontally(css("html"))
}

fn detail_of(tab: BrowserTab, slot: Str) -> Text {
  tab.click(css("[data-slot={slot}] .target"))
  tab.texts(css(".account .detail")).join("")
}

test "the close-up says of just that slot that it's the bike's own" with test_tabs {
  (staff, town) = each((1, 6), (3, 0))
  tab = open_plan(with_own_slot(five_slot_plan(staff, town), 0, "A3"))
  expect detail_of(tab, "A3")
    == "This is the bike's own slot. It fits, and rolls straight out without touching anything."
  expect detail_of(tab, "A1") == "It fits, and rolls straight out without touching anything."
}

test "only a bike in its own slot is marked not to roll in on another morning" with test_tabs {
  tab = open_plan(with_own_slot(five_slot_plan(1, 6), 0, "A3"))
  tab.click("Another morning")
  expect tab.count(css(".filling .already-there")) == 1
  expect tab.count(css(".filling [data-slot=A3] .bike.already-there")) == 1
}

test "nothing that a person does at random breaks a plan with own slots" with test_tabs {
  set_time_limit(3m)
  var plan = with_own_slot(with_own_slot(five_slot_plan(2, 6), 0, "A3"), 1, "A4")
  plan.room.rows[0].spacing = 400
  open_settings(plan).run_random_steps(60)
}
