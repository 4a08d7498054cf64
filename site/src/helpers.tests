// What the page tests share.
import json
import test_tabs { BrowserTab, css, open_blank_tab, role, wait }
import ./bikes { Bike }
import ./mixes { Kind }
import ./plans { Plan }
import ./rooms { Room, Row, SlotName }

pub const whole_page = css(".app")

// One row of six slots, 37.5 cm apart, of which 2, 4 and 6 are raised.
pub const short_row = Row { id: 0, x: 1000, y: 0, slots: 6 }

pub fn kind(id: Int, name: Str, count: Int, bike: Bike = bikes.plain) -> Kind {
  Kind { id, name, count, bike }
}

// The kind with an own slot such as "A3", which the room needn't have.
pub fn owning(slot: Str, owner: Kind) -> Kind {
  number = slot[1..].to_int() else panic("it isn't a slot's name")
  Kind { ..owner, own_slot: SlotName { row: slot[0] - 'A', index: number - 1 } }
}

// The riders park in order, so that a test can work out by hand where each one ends up.
pub fn small_plan(mix: List<Kind>, rows: List<Row> = [short_row]) -> Plan {
  Plan { room: Room { width: 8000, depth: 6000, rows }, mix, habit: :in_order }
}

// One flat row of five slots, and plain Staff and Town bikes. Neither kind's id is its position.
pub fn five_slot_plan(staff: Int, town: Int) -> Plan {
  var plan = staff_plan(staff, town)
  plan.room.rows = [Row { ..plan.room.rows[0], slots: 5 }]
  plan
}

pub fn with_own_slot(take plan: Plan, position: Int, slot: Str) -> Plan {
  plan.mix[position] = owning(slot, plan.mix[position])
  plan
}

// Two flat rows of four slots. Row A is open, and row B is reserved for Staff, whose bikes are just
// like Town's. Neither kind's id is its position in the mix.
pub fn staff_plan(staff: Int, town: Int, bike: Bike = bikes.plain) -> Plan {
  open = Row { id: 0, x: 1000, y: 0, slots: 4, spacing: 600, pattern: :flat }
  reserved = Row { ..open, id: 1, y: 4200, exit: :up, sign: [1] }
  Plan {
    room: Room { width: 10_000, depth: 6000, rows: [open, reserved] },
    mix: [kind(1, "Staff", staff, bike: bike), kind(0, "Town", town, bike: bike)],
    habit: :in_order,
  }
}

pub fn open_plan(plan: Plan) -> BrowserTab {
  tab = open_blank_tab()
  tab.store(:local, "plan", json.encode(plan))
  tab.visit("/")
  tab
}

pub fn open_six_bikes() -> BrowserTab { open_plan(small_plan([kind(0, "Town bike", 6)])) }

pub fn open_text(tab: BrowserTab, text: Str) {
  tab.add_file("room.json", "application/json", text.bytes)
  tab.type(css("input[type=file]"), "room.json")
}

// The places advertised, usable and lost, and the bikes turned away.
pub fn figures(tab: BrowserTab) -> Text { tab.texts(css(".figures dd")).join(" ") }

// Such as "3 to tight spacing, 2 to handlebars".
pub fn causes(tab: BrowserTab) -> Text { tab.texts(css(".causes li")).join(", ") }

const marks = [("S", ".bike.kind-1"), ("T", ".bike.kind-0"), ("o", ".free"), ("x", ".lost")]

// The slots as the plan draws them, with a space between rows. S is a Staff bike and T a Town one,
// by the ids 1 and 0. A free slot is o, and a lost one is x.
pub fn drawn(tab: BrowserTab) -> Text {
  var rows = List<Text>()
  for id in 0..tab.count(css(".rack-row")) {
    row = rooms.letter(id)
    var letters = ""
    for number in 1..=tab.count(css("[data-slot^={row}]")) {
      for (letter, shape) in marks {
        if tab.count(css("[data-slot={row}{number}] {shape}")) == 1 { letters.add(letter) }
      }
    }

    rows.push(letters)
  }

  rows.join(" ")
}

pub fn saved_plan(tab: BrowserTab) -> Plan {
  plans.read(tab.stored(:local, "plan") else "") else panic("no plan is saved")
}

pub fn enter(tab: BrowserTab, field: Str, text: Str) {
  tab.type(field, text)
  tab.press("enter")
}

pub type Hand = mouse | finger

// Presses a point of the target, and lets go after `hold`. The pointer stays where it is, whatever
// moves under it.
pub fn press_at(tab: BrowserTab, hand: Hand, target: Str, x: F64, y: F64, hold: Duration) {
  match hand {
    :mouse => {
      tab.point_at(target, x, y)
      tab.pointer_down()
    }
    :finger => tab.finger_down(target, x, y)
  }

  if hold > 0s { wait(hold) }
  match hand {
    :mouse => tab.pointer_up()
    :finger => tab.finger_up()
  }
}

// A mouse is held down for long enough that the page is drawn again before the click. The press
// goes by a point of the page, since a test can't aim at a disabled button.
pub fn press(tab: BrowserTab, hand: Hand, target: Str) {
  (origin, box) = (tab.bounding_box(whole_page), tab.bounding_box(target))
  (x, y) = (box.x - origin.x + box.width * 0.7, box.y - origin.y + box.height / 2.0)
  press_at(tab, hand, whole_page, x, y, if hand is :mouse { 100ms } else { 0s })
}

// Adds a kind to the sign of the row whose settings are on show.
pub fn reserve_for(tab: BrowserTab, name: Str) {
  tab.type("Reserved for", name)
  tab.click(role(:option, name))
}

// The first visit's example, on a touch screen.
pub fn open_on_phone() -> BrowserTab {
  tab = open_blank_tab()
  tab.add_touch_screen()
  tab.resize(390, 800)
  tab.visit("/")
  tab
}

pub const station_figures = "130 102 28 23"

// Whether the station is on show as it was opened, and nothing has been saved.
pub fn is_untouched(tab: BrowserTab) -> Bool {
  figures(tab) == station_figures and tab.is_disabled("Undo") and tab.stored(:local, "plan") is none
}
