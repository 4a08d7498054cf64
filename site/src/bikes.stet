// What a bike is made of. Its measurements are typical of a Dutch town bike and its accessories.
import ./geometry { Span, span }

pub const length = 1800
pub const min_bar_width = 400
pub const max_bar_width = 900
pub const min_bar_height = 850
pub const max_bar_height = 1250

const front_hub = 350
const rear_hub = 1450

pub type BarWidth = Int where min_bar_width <= it <= max_bar_width
pub type BarHeight = Int where min_bar_height <= it <= max_bar_height

pub table FrontLoad | label: Str {
  nothing           | "Nothing"
  basket            | "Basket"
  crate             | "Crate"
  child_seat        | "Child seat"
}

pub table RearLoad | label: Str {
  nothing          | "Nothing"
  panniers         | "Panniers"
  child_seat       | "Child seat"
}

pub data Bike {
  bar_width: BarWidth = 560,
  bar_height: BarHeight = 1050,
  front: FrontLoad = :nothing,
  rear: RearLoad = :nothing,
  is_heavy: Bool = false,
}

// The bike that a rack's advertised capacity assumes.
pub const plain = Bike {}

pub table Part | label: Str {
  front_wheel  | "front wheel"
  rear_wheel   | "rear wheel"
  pedals       | "pedals"
  frame        | "frame"
  saddle       | "saddle"
  stem         | "stem"
  handlebars   | "handlebars"
  basket       | "basket"
  crate        | "crate"
  front_seat   | "front child seat"
  panniers     | "panniers"
  rear_seat    | "rear child seat"
}

pub fn Part.is_load(self) -> Bool {
  self is :basket | :crate | :front_seat | :panniers | :rear_seat
}

// The space that one part takes up. `along` is measured back from the tip of the front wheel, and
// the part is `width` across, with the frame in its middle.
pub data Piece { part: Part, along: Span, width: Int, height: Span }
  where 0 <= along.from and along.to <= length and 0 < width <= max_bar_width

fn piece(part: Part, along: Span, width: Int, height: Span) -> Piece {
  Piece { part, along, width, height }
}

// The bike's parts while its front wheel stands `lift` above the floor.
pub fn Bike.pieces(self, lift: Int = 0) -> List<Piece> {
  require 0 <= lift <= length
  claim never panics

  // A part that was left out would cost no place, and break no other claim.
  claim result.any(it => it.part is :handlebars and it.width == @bar_width)
  claim result.any(it => it.part is :basket) == (@front is :basket)
  claim result.any(it => it.part is :crate) == (@front is :crate)
  claim result.any(it => it.part is :front_seat) == (@front is :child_seat)
  claim result.any(it => it.part is :panniers) == (@rear is :panniers)
  claim result.any(it => it.part is :rear_seat) == (@rear is :child_seat)

  var pieces: List<Piece> = [
    piece(:front_wheel, span(0, 700), 50, span(0, 700)),
    piece(:rear_wheel, span(1100, length), 50, span(0, 700)),
    piece(:pedals, span(930, 1070), 300, span(120, 420)),
    piece(:frame, span(450, 1300), 60, span(280, 880)),
    piece(:saddle, span(1110, 1370), 180, span(880, 980)),
    piece(:stem, span(500, 560), 40, span(700, @bar_height)),
    piece(:handlebars, span(490, 650), @bar_width, span(@bar_height - 40, @bar_height + 40)),
  ]

  if front_piece(@front) is some(load) { pieces.push(load) }
  if rear_piece(@rear) is some(load) { pieces.push(load) }
  pieces.map(level => level.tilted(lift))
}

table front_piece(load: FrontLoad) -> Piece? {
  :nothing    => none
  :basket     => piece(:basket, span(170, 450), 360, span(740, 980))
  :crate      => piece(:crate, span(50, 450), 520, span(740, 1060))
  :child_seat => piece(:front_seat, span(660, 920), 340, span(780, 1240))
}

table rear_piece(load: RearLoad) -> Piece? {
  :nothing    => none
  :panniers   => piece(:panniers, span(1300, 1720), 500, span(380, 740))
  :child_seat => piece(:rear_seat, span(1390, 1780), 400, span(720, 1240))
}

// A raised bike pivots on its rear hub, so the nearer a part is to the front, the more it rises.
fn Piece.tilted(self, lift: Int) -> Piece {
  rise = lift * max(rear_hub - @along.middle(), 0) / (rear_hub - front_hub)
  Piece { ..self, height: @height.moved(rise) }
}
