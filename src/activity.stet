// The organizers' record of who changed what, and what it did to the crews.
import server/backend { Staff, Tx }
import ../share/crew_effects { Effect }
import ./access
import ./account
import ./state { Entry, for_organizers, State }

pub data ShownEntry { key id: Text, at: Moment, who: Text, what: Text, effects: List<Effect> }

// `next` is what to pass as `before` for older entries, if there are any.
pub data Entries { entries: List<ShownEntry>, next: Text? }

const page_size = 40

// `what` goes on from the organizer's name, as in "closed Goods In".
pub fn record(edit db: State, edit tx: Tx, what: Str, effects: [Effect] = []) {
  entry = Entry { at: tx.now, user_id: tx.user_id, what, effects }
  db.activity.insert(tx.new_id(), for_organizers(entry))
}

export query newest(staff: Staff, db: State, before: Text?) -> Entries {
  page = db.activity.all().reversed().page(before else "", page_size, (id, stored) => {
    Entry { at, user_id, what, effects } = access.read_as_organizer(stored, staff)
    ShownEntry { id, at, who: account.name_of(db, user_id), what, effects }
  })

  Entries { entries: page.items, next: page.next }
}
