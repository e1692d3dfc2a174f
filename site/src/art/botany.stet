// The geometry and colors of a leaf. A plant stands on the origin, and up is negative.
import ../rules/genes { Breadth, Form, Hue, Pair }
import ../rules/plant { most_leaves }
import ../rules/stations { Level, strong }

const pi = 3.141592653589793
const golden_ratio = 1.618033988749895

pub data Point { x: F64, y: F64 }

pub fn Point.text(self) -> Text { "{@x.to_fixed(1)} {@y.to_fixed(1)}" }

fn Point.turned(self, degrees: F64) -> Point {
  (sin, cos) = (degrees.to_radians().sin(), degrees.to_radians().cos())
  Point { x: @x * cos - @y * sin, y: @x * sin + @y * cos }
}

fn blend(from: F64, to: F64, share: F64) -> F64 { from + (to - from) * share }

// How much of a charm is drawn. The jump in the middle makes it plain whether the charm counts.
table amount(level: Level) -> F64 {
  0    => 0.0
  1    => 0.04
  2    => 0.16
  3    => 0.88
  else => 1.0
}

// Each leaf has a seat for life, which passes to a new leaf when it drops. The seats spiral outward
// as a sunflower's do, so a young plant is small and a full one has no gaps.
pub type Seat = Int where 0 <= it < most_leaves

// From 0 at the heart of the plant to 1 at its rim.
fn depth(seat: Seat) -> F64 { ((F64(seat) + 0.5) / F64(most_leaves)).sqrt() }

// From -1 on the left to 1 on the right.
fn side(seat: Seat) -> F64 { (F64(seat) * golden_ratio + 0.45).floor_mod(1.0) * 2.0 - 1.0 }

// A stalk curves from the origin past `bend` to `tip`, where the leaf points along `degrees`.
pub data Stalk { bend: Point, tip: Point, degrees: F64, leaf_scale: F64 }

// A cushion's stalks are short and straight, so its leaves pack into a dome. A sprawl's are long,
// and flop further the more they lean.
pub fn stalk(seat: Seat, cushion: Level) -> Stalk {
  tightness = amount(cushion)
  lean = side(seat)
  length = blend(14.0 + 88.0 * depth(seat), 58.0 * depth(seat) - 5.0, tightness)
  straight = Point { x: 0.0, y: -length }.turned(lean * 84.0)
  tip = Point {
    x: straight.x * blend(0.88, 0.92, tightness),
    y: straight.y * blend(0.8, 1.12, tightness) - 3.0,
  }

  Stalk {
    bend: Point { x: tip.x * 0.3, y: tip.y - blend(44.0 * lean.abs(), 0.0, tightness) },
    tip,
    degrees: lean * blend(140.0, 66.0, tightness),
    leaf_scale: blend(0.78, 1.08, tightness),
  }
}

table half_width(breadth: Breadth) -> F64 {
  :narrow => 4.6
  :oval   => 6.4
  :round  => 8.6
}

// The outline of a leaf's three leaflets, with their midribs, pointing up from the origin.
pub fn blade(form: Form) -> Text {
  width = (half_width(form.blade.first) + half_width(form.blade.second)) / 2.0
  frill = amount(form.frill)
  leaflet(21.0, width * 0.8, frill, -48.0)
    + leaflet(21.0, width * 0.8, frill, 48.0)
    + leaflet(28.0, width, frill, 0.0)
}

// Each edge is four curves. Frills deepen the notches between them, and push out their middles.
fn leaflet(length: F64, width: F64, frill: F64, degrees: F64) -> Text {
  lobes = 4
  var path = "M0 0"
  for lobe in 0..2 * lobes {
    (start, end) = (F64(lobe) / F64(lobes), F64(lobe + 1) / F64(lobes))
    notch = width * (1.0 - 0.5 * frill)
    from = edge(start, length, notch)
    to = edge(end, length, notch)
    middle = edge((start + end) / 2.0, length * (1.0 + 0.14 * frill), width + 2.4 * frill)
    control = Point {
      x: 2.0 * middle.x - (from.x + to.x) / 2.0,
      y: 2.0 * middle.y - (from.y + to.y) / 2.0,
    }

    path.add("Q{control.turned(degrees).text()} {to.turned(degrees).text()}")
  }

  "{path}L{Point { x: 0.0, y: -0.7 * length }.turned(degrees).text()}"
}

// A point on a smooth leaflet's edge. `way` runs from 0 at the base, by 1 at the tip, to 2.
fn edge(way: F64, length: F64, width: F64) -> Point {
  Point { x: width * (way * pi).sin(), y: -length * (1.0 - (1.0 - way).abs()) }
}

pub data Shade { hue: F64, saturation: F64, lightness: F64 }

// Leaves further from the heart are behind the others, and so are a little darker.
pub fn shade(silver: Level, seat: Seat) -> Shade {
  frost = amount(silver)
  Shade {
    hue: blend(96.0 + 26.0 * depth(seat), 184.0, frost).round(),
    saturation: blend(48.0, 19.0, frost).round(),
    lightness: (blend(50.0, 91.0, frost) - 17.0 * depth(seat)).round(),
  }
}

pub table petal_color(hue: Hue) -> Literal {
  :coral  => "#f4683f"
  :gold   => "#ffc23c"
  :rose   => "#f784b4"
  :violet => "#a46be0"
  :blue   => "#4482ec"
}

// Only some leaves carry a flower, so that the foliage can still be seen. Each day's growth has
// one.
const flowering_seats: List<Seat> = [0, 4, 6, 10, 12, 16, 18, 19, 20, 22]

pub fn has_flower(form: Form, seat: Seat) -> Bool {
  form.bloom >= strong and flowering_seats.has(seat)
}

// Five round petals about the origin.
pub const petals: Text = List
  .filled_by(5, petal => {
    degrees = 72.0 * F64(petal)
    left = Point { x: -13.5, y: -16.0 }.turned(degrees)
    right = Point { x: 13.5, y: -16.0 }.turned(degrees)
    "M0 0C{left.text()} {right.text()} 0 0"
  })
  .join("")

test "in every seat, a cushion's stalk is shorter than a sprawl's" (seat: Seat) {
  (tight, loose) = (stalk(seat, 4).tip, stalk(seat, 0).tip)
  expect tight.x.hypot(tight.y) < loose.x.hypot(loose.y)
}

test "a charm is drawn boldly just when it counts" (level: Level) {
  expect if level >= 3 { amount(level) > 0.8 } else { amount(level) < 0.2 }
}

test "each day's four leaves carry a flower just when flowers count" (form: Form) {
  for day in 0..6 {
    expect [0, 1, 2, 3].any(leaf => has_flower(form, 4 * day + leaf)) == form.shows(:bloom)
  }
}

test "each of a leaf's two genes for breadth changes its outline" (form: Form) {
  (first, second) = (form.blade.first, form.blade.second)
  by_mother = Breadth.all.map(it => blade(Form { ..form, blade: Pair { first: it, second } }))
  by_father = Breadth.all.map(it => blade(Form { ..form, blade: Pair { first, second: it } }))
  expect Set.of(by_mother).size == 3 and Set.of(by_father).size == 3
}
