// Wristbands as they're printed, and how the one that a crew wears differs from the one it needs.
import ../share/crew_effects { BandChange }
import ../share/grounds { Grounds, ZoneId }
import ./crew { Crew }
import ./names { are_alike, as_read }

// A zone as it's printed on a wristband, which may outlast the zone.
pub data Printed { id: ZoneId, name: Text }

pub data Rename { printed: Text, today: Text }

// `renames` has only the zones that stay on the wristband, since a crew isn't told of any others.
pub data Swap { change: BandChange, renames: List<Rename> }

pub type BandStatus = not_handed_out | current | out_of_date(Swap) | to_take_back

pub fn printed_wristband(crew: Crew, grounds: Grounds) -> List<Printed> {
  claim has_just(result, crew.wristband()) and has_names_of(result, grounds)

  crew.wristband().map(id => Printed { id, name: grounds.zone(id).name })
}

pub fn band_status(crew: Crew, grounds: Grounds) -> BandStatus {
  // Nobody is told that their wristband will do if it lacks a zone, opens one too many, or calls
  // one by a name that it no longer has.
  claim (result is :current)
    == (not crew.is_cut_off()
      and crew.handed_out is some(worn)
      and has_just(worn, crew.wristband())
      and has_names_of(worn, grounds))

  // A crew that's cut off has nothing to swap its wristband for.
  claim (result is :to_take_back) == (crew.handed_out is not none and crew.is_cut_off())

  worn = crew.handed_out else return :not_handed_out
  if crew.is_cut_off() { return :to_take_back }
  needed = printed_wristband(crew, grounds)
  (change, renames) = (band_change(worn, needed), renames_between(worn, needed))
  prove (change.gains.is_empty() and change.loses.is_empty()) == has_just(worn, crew.wristband())
  prove if has_just(worn, crew.wristband()) { renames.is_empty() == has_names_of(worn, grounds) }
  if change.gains.is_empty() and change.loses.is_empty() and renames.is_empty() { return :current }
  :out_of_date(Swap { change, renames })
}

pub spec fn has_just(worn: [Printed], needed: [ZoneId]) -> Bool {
  (every zone in worn { needed.has(zone.id) }) and every id in needed {
    any zone in worn { zone.id == id }
  }
}

// Whether a steward would read each name as the one that its zone has on these grounds.
pub spec fn has_names_of(worn: [Printed], grounds: Grounds) -> Bool {
  every zone in worn {
    grounds.zones.get(zone.id) is some(today) and as_read(zone.name) == as_read(today.name)
  }
}

pub fn band_change(before: [Printed], after: [Printed]) -> BandChange {
  BandChange { gains: only_on_first(after, before), loses: only_on_first(before, after) }
}

fn only_on_first(first: [Printed], second: [Printed]) -> List<Text> {
  claim result.is_empty() == every zone in first {
    any other in second { other.id == zone.id }
  }

  first.filter(zone => not second.any(other => other.id == zone.id)).map(zone => zone.name)
}

fn renames_between(before: [Printed], after: [Printed]) -> List<Rename> {
  claim result.is_empty() == every was in before {
    if after.first_where(zone => zone.id == was.id) is some(now) {
      as_read(was.name) == as_read(now.name)
    }
  }

  before.filter_map(was => {
    now = try after.first_where(zone => zone.id == was.id)
    if are_alike(was.name, now.name) { none } else { Rename { printed: was.name, today: now.name } }
  })
}

// What a steward makes of one zone on a wristband.
pub data SeenZone { id: ZoneId, name_as_read: Text }

pub fn as_seen(wristband: [Printed]) -> List<SeenZone> {
  wristband.map(zone => SeenZone { id: zone.id, name_as_read: as_read(zone.name) })
}
