// What the server saves, and the rules that it follows. Rows are held in memory, and each change is
// synced to a log on disk before the reply is sent.
part given_roles
part valid_state
part worn_wristbands

import server/members
import server/private_rows { Private }
import server/saved_state
import server/store
import ../share/crew_effects { Effect }
import ../share/grounds { Gate, GateId, Grounds, Zone, ZoneId }
import ../share/jobs { added_score, Plan, PlannedJob }
import ../share/route { is_the_same_on_both, Job, Route, same_choices }
import ./crew { Crew, CrewId, max_jobs }
import ./printed_bands { Printed }
import ./roles { Role }
import ./take_backs { TakeBack }

// A form shows the message that follows each `where`.
pub type UserName = Text
  where not it.is_blank() and it.char_count() <= 100, "Enter a name of up to 100 characters."

// One line of the record that activity.stet keeps.
pub data Entry { at: Moment, user_id: Text, what: Text, effects: List<Effect> }

pub type State {
  // By user id. Show these to others, and not email addresses.
  pub names: store.Table<Text, UserName> = store.Table(),
  pub zones: store.Table<ZoneId, Zone> = store.Table(),
  pub gates: store.Table<GateId, Gate> = store.Table(),
  pub memberships: store.Table<Text, CrewId> = store.Table(),  // each person's crew, by user id

  // The admin who last made each invited person an organizer or admin, by user id. A row may
  // outlast its invitation's being accepted, and then counts for nothing.
  pub role_givers: store.Table<Text, Text> = store.Table(),

  // These are private, and main.stet lists who may look inside. A crew is the owner of its own row,
  // and the others are `for_organizers`.
  pub crews: store.Table<CrewId, Private<Crew>> = store.Table(),
  pub activity: store.Table<Text, Private<Entry>> = store.Table(),  // oldest first
  pub take_backs: TakeBackTable = store.Table(),                    // oldest first

  last_id: Int = 0,
}

pub State is store.Tables

pub type TakeBackTable = store.Table<Text, Private<TakeBack>, store.InMemory, TakeBackIndexes>

// Each crew member's screen asks after every save, and the list has no limit.
pub data TakeBackIndexes { wearer: store.Index<Text> }

pub TakeBackIndexes is store.Indexes<Text, Private<TakeBack>> {
  fn add_keys(edit self, _id: Text, stored: Private<TakeBack>) {
    claim every user_id: Text {
      @wearer.has(user_id)
        == (old @wearer.has(user_id) or stored.read_for_index(@wearer).is_worn_by(user_id))
    }

    entry = stored.read_for_index(@wearer)
    @wearer.add(entry.wearer_id)
    for user_id in entry.people { @wearer.add(user_id) }
  }
}

// An id is never used twice, so a screen that's out of date can't act on a newer row by mistake.
pub fn State.new_id(edit self) -> Int {
  @last_id += 1
  @last_id
}

pub fn State.grounds(self) -> Grounds {
  claim every id: ZoneId { result.zones.get(id) == @zones.row(id) }
  claim every id: GateId { result.gates.get(id) == @gates.row(id) }
  claim @has_grounds(result)
  claim every crew: Crew {
    if crew.has_best_plans(result) { @is_best(crew) }
  }

  grounds = Grounds { zones: @zones.all().to_map(), gates: @gates.all().to_map() }
  proof any_order_will_do(self, grounds)
  grounds
}

// This is for claims. Code gets a crew from access.stet.
pub spec fn State.crew(self, id: CrewId) -> Crew? {
  require id.size <= Size.max_items()

  stored = try @crews.row(id)
  stored.read(private_rows.read_as(stored.owner))
}

// This is for claims too.
pub spec fn State.take_back(self, id: Text) -> TakeBack? {
  require id.size <= Size.max_items()

  stored = try @take_backs.row(id)
  stored.read(private_rows.read_as(stored.owner))
}

pub spec fn State.lists_wristband_of(self, user_id: Text) -> Bool {
  any id: Text { @take_back(id) is some(entry) and entry.is_worn_by(user_id) }
}

// A private row has to have an owner. These rows belong to no one crew, so theirs is a word that's
// no crew's id, and `access.read_as_organizer` is the only way for a query to read one. It's saved.
pub fn for_organizers<T>(take row: T) -> Private<T> { Private("organizers", row) }

pub fn State.put_crew(edit self, id: Str, crew: Crew) { @crews.put(id, Private(id, crew)) }

pub const database = saved_state.Database<State>.new()

// Users sign in with an email address that they've shown is theirs. Their session is in a cookie.
pub const store_options: saved_state.Options = saved_state.Options {
  members: members.Options {
    token_transport: :cookie,
    names: :confirmed_emails,
    top_role: Role.admin.rank(),  // so that an admin who leaves can be removed by another
  },
}

pub State is saved_state.Stored {
  keeps_members = true
  keeps_jobs = true
  staff_role = Role.organizer.rank()  // The lowest rank for an export that takes `Staff`.

  // This runs after every change, whichever mutation, job or sign-up made it. If a rule is broken,
  // nothing is saved.
  //
  // Each rule is checked at every save. Those with `keeps_rule` are also proved, so no release can
  // have a mutation that breaks one. Those with `guard_rule` aren't, since a proof would need each
  // helper that edits a table to claim what it does to the wristbands and the accounts.
  fn rules(before: State, after: State, edit tx: saved_state.Tx) {
    // A new field won't compile until it's listed here. `role_givers` is part of the accounts and
    // not of the festival, and has its own rule below, which reads it from `after`. `last_id` needs
    // none, since only `new_id` changes it.
    State {
      names,
      zones,
      gates,
      crews,
      memberships,
      activity,
      take_backs,
      role_givers: _,
      last_id: _,
    } = after

    (is_organizer, is_admin) = (tx.role >= Role.organizer.rank(), tx.role >= Role.admin.rank())

    // ## Who may change what

    same_festival = zones.all_changes(before.zones, (_, _, _) => false)
      and gates.all_changes(before.gates, (_, _, _) => false)
      and crews.all_changes(before.crews, (_, _, _) => false)
      and memberships.all_changes(before.memberships, (_, _, _) => false)
      and take_backs.all_changes(before.take_backs, (_, _, _) => false)
    kept_festival =
      tx.keeps_rule("only organizers change the festival", same_festival or is_organizer)
    proved require kept_festival

    only_own_name = names.all_changes(before.names, (member_id, _, _) => member_id == tx.user_id)
    kept_names =
      tx.keeps_rule("only organizers set someone else's name", only_own_name or is_organizer)
    proved require kept_names

    only_added = activity.all_old_rows(before.activity, _ => false)
    kept_record = tx.keeps_rule("only an admin clears the record", only_added or is_admin)
    proved require kept_record

    // ## What no change may do, whoever makes it

    // Starting over forgets every wristband on purpose. A rule sees the rows and not which mutation
    // ran, so it goes by what only `festival.clear` leaves: no crews and an empty record. Any other
    // change that deletes a crew or an entry to take back adds a line to the record.
    is_starting_over = is_admin and activity.size() == 0 and crews.size() == 0
    are_tracked = is_starting_over or after.tracks_wristbands_of(before, tx.members)
    tx.guard_rule("no wristband that's out is forgotten", are_tracked)

    are_backed = after.has_admin_behind_invitations(tx.members, tx.user_id)
    tx.guard_rule("an invitation's role doesn't outlast the admin who gave it", are_backed)

    // After every change, each job has the route that adds the least score, or there's none. This
    // comes before the guards in `invariants`, so its proof doesn't lean on them.
    if not tx.skips_proof {
      proved require if before.is_valid() { after.is_valid() }
    }
  }

  // These run after every change too, and a new release tests them on the rows that it starts with.
  fn invariants(before: State, after: State, edit checks: saved_state.Checks) {
    State { zones, gates, crews, memberships, .. } = after

    // Changes are proved to keep this, so it's only tested while there are no crews `before`, as at
    // a start. Testing it at each save would plan every crew twice.
    passes = before.crews.size() > 0 or after.passes_audit()
    checks.guard_rule("each job has its cheapest route, and no row refers to what's gone", passes)
    proved require if before.is_valid() and passes and checks.have_passed() { after.is_valid() }

    joined_crews = memberships.all_new_values(before.memberships, id => id, id => crews.has(id))
    left_crews = crews.all_changes(before.crews, (id, _, crew) => {
      crew is not none or not memberships.all().values().has(id)
    })

    checks.guard_rule("a person's crew exists", joined_crews and left_crews)

    same_grounds = zones.all_changes(before.zones, (_, _, _) => false)
      and gates.all_changes(before.gates, (_, _, _) => false)
    if same_grounds and crews.all_changes(before.crews, (_, _, _) => false) { return }

    have_zones = gates.all().values().all(gate => zones.has(gate.from) and zones.has(gate.to))
    checks.guard_rule("a gate joins zones that exist", have_zones)

    // This refuses any change to the grounds that leaves a crew with a route that's out of date. If
    // they're the same, so is the answer for each crew that hasn't changed.
    grounds = after.grounds()
    plans_fit = if same_grounds {
      crews.all_changes(before.crews, (id, _, row) => {
        stored = row else return true
        stored.read(private_rows.read_as(id)) is some(crew) and crew.fits(grounds)
      })
    } else {
      crews.all().to_list().all(((id, stored)) => {
        stored.read(private_rows.read_as(id)) is some(crew) and crew.fits(grounds)
      })
    }

    checks.guard_rule("each job has a route that it may take, or is really unreachable", plans_fit)

    have_jobs = crews.all_changes(before.crews, (_, _, stored) => {
      job_zones = crew_in(stored)?.job_zones() else return true
      1 <= job_zones.size <= max_jobs and Set.of(job_zones).size == job_zones.size
    })

    checks.guard_rule("a crew has one to five jobs, each in a different zone", have_jobs)
  }
}
