// Where the parts of the map are drawn.
import ../../share/map_size { zone_height, zone_width }
import ../../src/festival { ShownGate, ShownZone }

pub data Point { x: F64, y: F64 }

// A gate's line, from the middle of one zone to the middle of the other. It passes through
// `middle`.
pub data Curve { start: Point, middle: Point, end: Point }

const gap_between_gates = 64.0

// Gates that join the same two zones bow out to either side, so that none hides another.
pub fn curve_of(gate: ShownGate, zones: [ShownZone], gates: [ShownGate]) -> Curve? {
  (start, end) = (try center_of(zones, gate.from), try center_of(zones, gate.to))
  twins = gates.filter(other => ends_of(other) == ends_of(gate))
  place = F64(try twins.find_where(other => other.id == gate.id)) - F64(twins.size - 1) / 2.0
  side = if gate.from < gate.to { 1.0 } else { -1.0 }

  halfway = Point { x: (start.x + end.x) / 2.0, y: (start.y + end.y) / 2.0 }
  straight = Curve { start, middle: halfway, end }
  Curve { ..straight, middle: straight.beside(halfway, place * side * gap_between_gates) }
}

fn ends_of(gate: ShownGate) -> (Int, Int) { (min(gate.from, gate.to), max(gate.from, gate.to)) }

fn center_of(zones: [ShownZone], id: Int) -> Point? {
  spot = try zones.first_where(zone => zone.id == id)?.spot
  Point { x: F64(spot.x), y: F64(spot.y) }
}

// In a straight line.
pub fn Curve.length(self) -> F64 {
  (dx, dy) = (@end.x - @start.x, @end.y - @start.y)
  (dx * dx + dy * dy).sqrt()
}

// The point that's `distance` to the right of this one, for someone who is going along the curve.
fn Curve.beside(self, point: Point, distance: F64) -> Point {
  (dx, dy) = (@end.x - @start.x, @end.y - @start.y)
  length = max(@length(), 1.0)
  Point { x: point.x - dy / length * distance, y: point.y + dx / length * distance }
}

pub fn Curve.shifted(self, distance: F64) -> Curve {
  Curve {
    start: @beside(@start, distance),
    middle: @beside(@middle, distance),
    end: @beside(@end, distance),
  }
}

pub fn Curve.reversed(self) -> Curve { Curve { start: @end, middle: @middle, end: @start } }

pub fn Curve.degrees(self) -> F64 { (@end.y - @start.y).atan2(@end.x - @start.x).to_degrees() }

fn Curve.control(self) -> Point {
  Point {
    x: 2.0 * @middle.x - (@start.x + @end.x) / 2.0,
    y: 2.0 * @middle.y - (@start.y + @end.y) / 2.0,
  }
}

// `share` goes from 0 at its start to 1 at its end.
pub fn Curve.point_at(self, share: F64) -> Point {
  (rest, control) = (1.0 - share, @control())
  Point {
    x: rest * rest * @start.x + 2.0 * rest * share * control.x + share * share * @end.x,
    y: rest * rest * @start.y + 2.0 * rest * share * control.y + share * share * @end.y,
  }
}

pub fn Curve.path(self) -> Text { "M {@start.pair()} Q {@control().pair()} {@end.pair()}" }

pub fn Point.pair(self) -> Text { "{@x.to_fixed(0)} {@y.to_fixed(0)}" }

// The viewBox that just holds these zones.
pub fn frame_around(zones: [ShownZone]) -> Text {
  (xs, ys) = (zones.map(zone => zone.spot.x), zones.map(zone => zone.spot.y))
  (left, right) = ((xs.min() else 0) - zone_width, (xs.max() else 0) + zone_width)
  (top, bottom) = ((ys.min() else 0) - zone_height, (ys.max() else 0) + zone_height)
  "{left} {top} {right - left} {bottom - top}"
}

const letters_per_line = 15

// A zone's name, on one or two lines that fit its box.
pub fn name_lines(name: Str) -> List<Text> {
  var lines = List<Text>()
  for word in name.split(' ') {
    last = lines.size - 1
    if last >= 1 or (last == 0 and lines[0].char_count() + word.char_count() < letters_per_line) {
      lines[last].add(" {word}")
    } else {
      lines.push(word)
    }
  }

  lines.map(line => shortened(line))
}

fn shortened(line: Str) -> Text {
  if line.char_count() <= letters_per_line { return line }
  "{line.first_chars(letters_per_line - 1)}…"
}

expect name_lines("Production Yard") == ["Production Yard"]
expect name_lines("North Field Generator Compound") == ["North Field", "Generator Comp…"]
