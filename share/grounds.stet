// The festival's grounds: its zones, and the gates between them.
import ../share/map_size { map_height, map_width }

// A form shows the message that follows each `where`.
pub type Name = Text
  where not it.is_blank() and it.char_count() <= 40, "Enter a name of up to 40 characters."

// How much it matters who gets into a zone. Anyone might be let into one that scores 0.
pub type Score = Int where 0 <= it <= 10, "Choose a score from 0 to 10."

pub type ZoneId = Int
pub type GateId = Int

// Every crew is planned again at each change, and these limits keep that quick.
pub const max_zones = 60
pub const max_gates = 200

// Where the middle of a zone is drawn. It makes no difference to any route.
pub data Spot { x: Int, y: Int } where 0 <= x <= map_width and 0 <= y <= map_height

pub data Zone {
  name: Name,
  score: Score,
  spot: Spot = Spot { x: 0, y: 0 },
  is_off_limits: Bool = false,
  switch_count: Int = 0,  // how often `is_off_limits` has changed
}

// A one-way gate only leads from `from` to `to`.
pub data Gate {
  name: Name,
  from: ZoneId,
  to: ZoneId,
  is_one_way: Bool,
  is_closed: Bool = false,
  switch_count: Int = 0,  // how often `is_closed` has changed
} where from != to

pub data Grounds { zones: Map<ZoneId, Zone> = Map(), gates: Map<GateId, Gate> = Map() }

pub fn Grounds.zone(self, id: ZoneId) -> read Zone {
  @zones.get(id) else panic("a zone isn't deleted while anything refers to it")
}

pub fn Grounds.gate(self, id: GateId) -> read Gate {
  @gates.get(id) else panic("a route that used a deleted gate has been planned again")
}
