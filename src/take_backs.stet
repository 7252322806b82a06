// The wristbands that should no longer be worn. A cut-off crew's is listed for as long as it's cut
// off, and so has no row of its own. The others are saved until they're taken back.
import calls { Seen }
import server/backend { Staff, Tx }
import ../share/grounds { ZoneId }
import ./access
import ./account
import ./activity
import ./crew { Crew, CrewId }
import ./names as entries { as_read }
import ./printed_bands { Printed }
import ./state { for_organizers, State }

pub type Reason = cut_off | crew_deleted | left_crew | disabled

// Whoever wears it is a crew, or else a person who was in `crew`. The names are as they were when
// it was listed, since it may outlast any of them.
pub data TakeBack {
  wearer_id: Text,
  wearer: Text,
  crew: Text,
  reason: Reason,
  zones: List<Printed>,
  people: List<Text> = [],  // who was in a crew as it was deleted, by user id
}

pub fn TakeBack.is_worn_by(self, user_id: Str) -> Bool {
  @wearer_id == user_id or @people.has(user_id)
}

// `id` is that of a crew that's cut off, or else of a saved row. With `cut_off_count`, a press that
// arrives late can't mark the wristband of a crew that has been cut off again since.
pub data Listed {
  key id: Text,
  wearer: Text,
  crew: Text,
  reason: Reason,
  zones: List<Printed>,
  cut_off_count: Int = 0,
}

spec fn Listed.is_of_crew(self, crew: Crew) -> Bool {
  crew.is_cut_off()
    and @reason is :cut_off
    and @wearer == crew.name
    and crew.handed_out == @zones
    and @cut_off_count == crew.cut_off_count
}

spec fn Listed.is_of_row(self, entry: TakeBack) -> Bool {
  @wearer == entry.wearer
    and @crew == entry.crew
    and @reason == entry.reason
    and @zones == entry.zones
}

spec fn Listed.is_true_in(self, db: State) -> Bool {
  (db.crew(@id) is some(crew) and @is_of_crew(crew))
    or (db.take_back(@id) is some(entry) and @is_of_row(entry))
}

// ## Adding to the list

pub fn add_deleted_crew(edit db: State, edit tx: Tx, id: CrewId, crew: Crew, people: List<Text>) {
  entry = of_crew(id, crew, :crew_deleted) else return
  db.take_backs.insert(tx.new_id(), for_organizers(TakeBack { ..entry, people }))
}

// Call this while they're still in their crew, and before their account changes. Someone who is
// disabled was listed then, and isn't again.
pub fn add_person(edit db: State, edit tx: Tx, staff: Staff, id: Text, reason: Reason) {
  if tx.members.get(id)?.disabled == true { return }
  crew_id = db.memberships.get(id) else return
  crews_own = of_crew(crew_id, access.crew(db, staff, crew_id), reason) else return
  entry = TakeBack { ..crews_own, wearer_id: id, wearer: account.name_of(db, id) }
  db.take_backs.insert(tx.new_id(), for_organizers(entry))
}

// This is none if the crew wears no wristband.
fn of_crew(id: CrewId, crew: Crew, reason: Reason) -> TakeBack? {
  TakeBack { wearer_id: id, wearer: crew.name, crew: crew.name, reason, zones: try crew.handed_out }
}

// ## Reading it

export query list(staff: Staff, db: State) -> List<Listed> {
  // No wristband is left off the list, and none is on it that a crew should still be wearing.
  claim succeeds and every id: CrewId {
    if db.crew(id) is some(crew) and crew.is_cut_off() and crew.handed_out is not none {
      any listed in result { listed.id == id and listed.is_of_crew(crew) }
    }
  }

  claim succeeds and every id: Text {
    if db.take_back(id) is some(entry) {
      any listed in result { listed.id == id and listed.is_of_row(entry) }
    }
  }

  claim succeeds and every listed in result { listed.is_true_in(db) }

  cut_off = access.crews(db, staff).map((id, crew) => if_cut_off(id, crew)).filter_map(it => it)
  cut_off + db.take_backs.all()
    .to_list()
    .map(((id, stored)) => { as_listed(id, access.read_as_organizer(stored, staff)) })
}

// The Map and Crews screens ask for this after every save, and don't need the entries.
export query count(staff: Staff, db: State) -> Int {
  access.crews(db, staff).count((id, crew) => if_cut_off(id, crew) is not none)
    + db.take_backs.size()
}

fn if_cut_off(id: CrewId, crew: Crew) -> Listed? {
  if not crew.is_cut_off() { return none }
  Listed { ..as_listed(id, try of_crew(id, crew, :cut_off)), cut_off_count: crew.cut_off_count }
}

fn as_listed(id: Text, entry: TakeBack) -> Listed {
  Listed { id, wearer: entry.wearer, crew: entry.crew, reason: entry.reason, zones: entry.zones }
}

// ## Taking one back

export mutation mark(staff: Staff, edit db: State, edit tx: Tx, seen: Seen<Listed>) {
  // What goes is the entry that the organizer saw, and nobody else's wristband is forgotten.
  claim if succeeds { seen.value.is_true_in(old db) }
  claim if succeeds {
    every other: Text {
      other == seen.value.id
        or (db.crew(other) == (old db).crew(other)
          and db.take_back(other) == (old db).take_back(other))
    }
  }

  claim if succeeds and (old db).is_valid() { db.is_valid() }

  id = seen.value.id
  changed = "That entry has changed or gone since you looked. Check the list."
  if db.take_backs.get(id) is some(stored) {
    seen.check_unchanged(as_listed(id, access.read_as_organizer(stored, staff)), message: changed)
    db.take_backs.remove(id)
  } else {
    if not db.crews.has(id) { fail calls.invalid(changed) }
    crew = access.crew(db, staff, id)
    seen.check_unchanged(if_cut_off(id, crew) else fail calls.invalid(changed), message: changed)
    db.put_crew(id, Crew { ..crew, handed_out: none })
  }

  activity.record(edit db, edit tx, "marked the wristband of {seen.value.wearer} as taken back")
}

// ## Who can still get into a zone

// `reason` is none for a crew that only has to swap.
pub data Stray { key id: Text, wearer: Text, crew: Text, reason: Reason? }

// Everyone whose wristband opens this zone, and shouldn't.
export query strays(staff: Staff, db: State, zone_id: ZoneId) -> List<Stray> {
  name = as_read(db.zones.get(zone_id)?.name else return [])
  var found = list(staff, db)
    .filter(it => opens(it.zones, zone_id, name))
    .map(it => Stray { id: it.id, wearer: it.wearer, crew: it.crew, reason: it.reason })

  for id, crew in access.crews(db, staff) {
    worn = crew.handed_out else continue
    if not crew.is_cut_off() and not crew.wristband().has(zone_id) and opens(worn, zone_id, name) {
      found.push(Stray { id, wearer: crew.name, crew: crew.name, reason: none })
    }
  }

  found
}

// Stewards go by names, so it also opens a zone that has since been given one of those on it.
fn opens(worn: [Printed], id: ZoneId, name_as_read: Str) -> Bool {
  worn.any(zone => zone.id == id or as_read(zone.name) == name_as_read)
}
