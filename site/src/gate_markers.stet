// Where each gate's marker goes. It slides along its line to a place that's clear of the zones and
// of the other markers. A full map may have no such place, so markers are drawn over the zones too.
import ../../share/map_size { map_height, map_width, zone_height, zone_width }
import ../../src/festival { ShownGate, ShownZone }
import ./map_geometry { Curve, curve_of, Point }

// `reach` is how far from its middle a press counts, which mustn't take one from its neighbors.
pub data Marker {
  key id: Int,
  gate: ShownGate,
  at: Point,
  degrees: F64,
  reach: F64 = marker_radius,
  has_room_for_name: Bool = false,
}

pub const marker_radius = 15.0
const full_reach = 32.0

// This keeps a marker off a zone's score and its tag too.
const ample_room = 27.0

// How many places are tried on each side of a line's middle.
const places_each_way = 22

data Area { middle: Point, width: F64, height: F64 }

// How far apart they are. It's negative if they overlap.
fn gap_between(a: Area, b: Area) -> F64 {
  max(
    (a.middle.x - b.middle.x).abs() - (a.width + b.width) / 2.0,
    (a.middle.y - b.middle.y).abs() - (a.height + b.height) / 2.0,
  )
}

fn area_of_zone(zone: ShownZone) -> Area {
  middle = Point { x: F64(zone.spot.x), y: F64(zone.spot.y) }
  Area { middle, width: F64(zone_width), height: F64(zone_height) }
}

fn area_of_disc(at: Point) -> Area {
  Area { middle: at, width: 2.0 * marker_radius, height: 2.0 * marker_radius }
}

// A name hangs under its marker. Its width is a guess, since only the browser can measure it.
fn area_of_name(name: Str, at: Point) -> Area {
  Area {
    middle: Point { x: at.x, y: at.y + 28.0 },
    width: 7.5 * F64(name.char_count()),
    height: 16.0,
  }
}

fn is_clear(area: Area, taken: [Area]) -> Bool { taken.all(it => gap_between(area, it) >= 0.0) }

// How far it is to the edge of the map or to anything that's taken, up to `most`.
fn room_at(at: Point, taken: [Area], most: F64) -> F64 {
  var room = min(most, min(min(at.x, F64(map_width) - at.x), min(at.y, F64(map_height) - at.y)))
  point = Area { middle: at, width: 0.0, height: 0.0 }
  for area in taken { room = min(room, gap_between(point, area)) }
  room
}

// The roomiest place, and of those, the nearest to the middle where the name fits too.
fn place_on(curve: Curve, name: Str, taken: [Area]) -> Point {
  var best = curve.middle, most_room = room_at(best, taken, ample_room)
  for step in 0..=2 * places_each_way {
    offset = if step % 2 == 0 { step / 2 } else { -(step + 1) / 2 }
    at = curve.point_at(0.5 + F64(offset) / 50.0)
    room = room_at(at, taken, ample_room)
    if room >= ample_room and is_clear(area_of_name(name, at), taken) { return at }
    if room > most_room { (best, most_room) = (at, room) }
  }

  best
}

pub fn markers_of(gates: [ShownGate], zones: [ShownZone]) -> List<Marker> {
  var taken = zones.map(area_of_zone), markers = List<Marker>()
  lines = gates.filter_map(gate => (gate, try curve_of(gate, zones, gates)))

  // A short line has the fewest places to choose from, so it goes first.
  for (gate, curve) in lines.sorted_by(((_, curve)) => curve.length().to_int() else 0) {
    at = place_on(curve, gate.name, taken)
    markers.push(Marker { id: gate.id, gate, at, degrees: curve.degrees() })
    taken.push(area_of_disc(at))
  }

  var names = List<Area>()
  for edit marker in markers {
    own = taken.find(area_of_disc(marker.at)) else panic("it was placed")
    others = taken[..own] + taken[own + 1..]
    marker.reach = max(room_at(marker.at, others, full_reach), marker_radius)
    name = area_of_name(marker.gate.name, marker.at)
    marker.has_room_for_name = is_clear(name, others) and is_clear(name, names)
    if marker.has_room_for_name { names.push(name) }
  }

  markers.sorted_by(marker => marker.id)
}

// The middle of a label this wide, which goes under a marker unless that's off the map.
pub fn label_place(marker: Marker, width: F64) -> Point {
  is_at_bottom = marker.at.y + 50.0 > F64(map_height)
  Point {
    x: min(max(marker.at.x, width / 2.0), F64(map_width) - width / 2.0),
    y: if is_at_bottom { marker.at.y - 34.0 } else { marker.at.y + 34.0 },
  }
}
