// Plans to start from. They're made up, and aren't surveys of real stations.
import ./bikes { Bike }
import ./mixes { Kind }
import ./plans { Plan }
import ./rooms { Pillar, Room, Row }

const e_bike = Bike { bar_width: 660, bar_height: 1080, is_heavy: true }
const family_bike = Bike { bar_width: 620, front: :child_seat, rear: :child_seat, is_heavy: true }

const weekday_mix: List<Kind> = [
  Kind { id: 0, name: "Town bike", count: 54, bike: bikes.plain },
  Kind { id: 1, name: "Crate bike", count: 28, bike: Bike { front: :crate } },
  Kind { id: 2, name: "E-bike", count: 12, bike: e_bike },
  Kind { id: 3, name: "Parent's bike", count: 14, bike: Bike { rear: :child_seat } },
  Kind { id: 4, name: "Mountain bike", count: 5, bike: Bike { bar_width: 740, bar_height: 1000 } },
  Kind { id: 5, name: "Racing bike", count: 5, bike: Bike { bar_width: 420, bar_height: 920 } },
  Kind { id: 6, name: "Family bike", count: 3, bike: family_bike },
  Kind { id: 7, name: "Shopper", count: 4, bike: Bike { front: :basket, rear: :panniers } },
]

// The rows are set up differently, so that the first screen has something to compare.
pub const station = Plan {
  room: Room {
    width: 20_000,
    depth: 9400,
    rows: [
      Row { id: 0, x: 500, y: 100, exit: :down, slots: 40 },
      Row { id: 1, x: 500, y: 3800, exit: :up, slots: 37, spacing: 400 },
      Row { id: 2, x: 500, y: 5600, exit: :down, slots: 40, pattern: :high_first },
      Row { id: 3, x: 18_100, y: 800, exit: :left, slots: 13, spacing: 600, pattern: :flat },
    ],
    pillars: [Pillar { x: 16_400, y: 4500 }],
  },
  mix: weekday_mix,
  morning: 5,
}

// Flat racks from before crates and e-bikes, which the chart of spacings can much improve.
const old_shed = Plan {
  room: Room {
    width: 12_000,
    depth: 5600,
    rows: [
      Row { id: 0, x: 400, y: 50, exit: :down, slots: 28, spacing: 400, pattern: :flat },
      Row { id: 1, x: 400, y: 3750, exit: :up, slots: 28, spacing: 400, pattern: :flat },
    ],
  },
  mix: weekday_mix.map(kind => Kind { ..kind, count: kind.count * 2 / 5 }),
}

const empty_room = Plan { room: Room { width: 16_000, depth: 9400 }, mix: weekday_mix }

pub const all: List<(Text, Plan)> = [
  ("Station basement", station),
  ("Old shed with flat racks", old_shed),
  ("Empty room", empty_room),
]

expect all.all(((_, plan)) => plan.room.holds_everything())
