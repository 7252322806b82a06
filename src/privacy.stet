// Proves that what a crew member is sent doesn't depend on any other crew. Nothing calls this code.
import server/backend { User }
import server/private_rows { Private }
import server/store
import ./account
import ./crew { Crew, CrewId }
import ./state { Entry, State, TakeBackTable }
import ./wristbands { Pass }

// Every query that doesn't take `Staff`. Add a case for each new one.
pub type Query = wristband | has_old_one | my_name | is_staff | is_admin

type Reply = pass(Pass?) | name(Text) | answer(Bool)
type Outcome<E> = replied(Reply) | refused(E)

fn reply_to(query: Query, user: User, db: State) -> Reply {
  match query {
    :wristband => :pass(wristbands.mine(user, db))
    :has_old_one => :answer(wristbands.has_old_one(user, db))
    :my_name => :name(account.my_name(user, db))
    :is_staff => :answer(account.is_staff(user))
    :is_admin => :answer(account.is_admin(user))
  }
}

fn outcome<E>(call: fn() -> Reply fails E) -> Outcome<E> {
  :replied(call() catch refusal { return :refused(refusal) })
}

// Everything about the crews that's saved.
pub data CrewTables {
  crews: store.Table<CrewId, Private<Crew>>,
  memberships: store.Table<Text, CrewId>,
  activity: store.Table<Text, Private<Entry>>,
  take_backs: TakeBackTable,
}

// Put any other crews at all in place of the saved ones, with any other people in them, and any
// other record of activity or list to take back. If the user's own crew is as it was, then so is
// each reply or refusal, except that they learn whether the list has a wristband of theirs.
pub fn other_crews_change_no_reply(
  edit db: State,
  user: User,
  query: Query,
  take others: CrewTables,
) -> ProofOnly<Bool> fails nothing {
  claim result
    or (query is :has_old_one
      and db.lists_wristband_of(user.id) != (old db).lists_wristband_of(user.id))

  own_id = db.memberships.get(user.id)
  if others.memberships.get(user.id) != own_id { return proof_only(true) }
  if own_id is some(id) and others.crews.get(id) != db.crews.get(id) { return proof_only(true) }

  before = outcome(() => reply_to(query, user, db))
  CrewTables { crews, memberships, activity, take_backs } = take others
  (db.crews, db.memberships, db.activity, db.take_backs) =
    (crews, memberships, activity, take_backs)
  after = outcome(() => reply_to(query, user, db))
  proof_only(identical(before, after))
}
