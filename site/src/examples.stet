// Plans to start from. They're made up, and aren't surveys of real stations.
import ./bikes { Bike }
import ./mixes { Kind }
import ./plans { Plan }
import ./rooms { Pillar, Room, Row }

const e_bike = Bike { bar_width: 640, bar_height: 1080, rear: :panniers, is_heavy: true }
const family_bike = Bike { bar_width: 660, front: :child_seat, rear: :child_seat, is_heavy: true }

const weekday_mix: List<Kind> = [
  Kind { id: 0, name: "Town bike", count: 46, bike: bikes.plain },
  Kind { id: 1, name: "Crate bike", count: 18, bike: Bike { front: :crate } },
  Kind { id: 2, name: "E-bike", count: 12, bike: e_bike },
  Kind { id: 3, name: "Bike with child seat", count: 8, bike: Bike { rear: :child_seat } },
  Kind { id: 4, name: "Mountain bike", count: 6, bike: Bike { bar_width: 740, bar_height: 1000 } },
  Kind { id: 5, name: "Racing bike", count: 6, bike: Bike { bar_width: 420, bar_height: 920 } },
  Kind { id: 6, name: "Family bike", count: 4, bike: family_bike },
]

// Each row is set up differently, so that the first screen has something to compare.
pub const station = Plan {
  room: Room {
    width: 16_500,
    depth: 9400,
    rows: [
      Row { id: 0, x: 400, y: 100, exit: :down, slots: 30 },
      Row { id: 1, x: 400, y: 3800, exit: :up, slots: 25, spacing: 450 },
      Row { id: 2, x: 400, y: 5600, exit: :down, slots: 25, spacing: 450, pattern: :flat },
      Row { id: 3, x: 14_600, y: 700, exit: :left, slots: 20, spacing: 400 },
    ],
    pillars: [Pillar { x: 13_000, y: 4500 }],
  },
  mix: weekday_mix,
}
