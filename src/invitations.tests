// What becomes of an admin's invitations once that admin is disabled or demoted.
import random
import tasks
import test_tabs { css }
import server/scenarios { anonymous, checkpoint, kill, start, TestClient }
import ./account { mailed_code, signed_in }
import ./crew { CrewId }
import ./main { play }
import ./people
import ./reset
import ./roles { Role }
import ./scenes { crew_named, id_of, invited, sample_with_wristbands }
import ./take_backs

// Returns the code in their link.
fn invite(admin: TestClient, name: Str, role: Role, crew_id: CrewId? = none) -> Text {
  since = checkpoint()
  admin.send(Server.people.invite(name, "{name}@example.com", role, crew_id))
  mailed_code(name, since)
}

// Returns whether the link worked.
fn accept(code: Text) -> Bool {
  anonymous().send(Server.reset.set_password(code, "a-password")) catch e {
    expect e.code == "bad-link"
    return false
  }

  true
}

fn roles_listed(organizer: TestClient) -> List<(Text, Role)> {
  organizer.send(Server.people.list()).map(it => (it.name, it.role)).sorted_by(it => it.0)
}

test "disabling an admin withdraws their invitations as organizer or admin, for good"
    with scenarios, test_tabs {
  play(() => {
    (admin, (eve, _)) = (signed_in("admin"), invited("eve", :admin))
    (ann, bo) = (invite(eve, "ann", :admin), invite(eve, "bo", :organizer))
    cy = invite(eve, "cy", :crew)
    expect accept(invite(eve, "di", :organizer))
    flo = invite(admin, "flo", :organizer)
    kill()
    start([])

    office = admin.open_tab("/people")
    for move in ["Disable", "Enable"] {
      office.click("Change eve@example.com")
      office.click(move)
      expect office.texts(css("tbody td:nth-child(1)")) == ["Admin", "cy", "di", "eve", "flo"]
      expect not accept(ann) and not accept(bo)
    }

    expect accept(cy) and accept(flo)
    expect roles_listed(signed_in("di")) == [
      ("Admin", :admin), ("cy", :crew), ("di", :organizer), ("eve", :admin), ("flo", :organizer),
    ]
  })
}

test "demoting an admin withdraws the invitations whose role they were the last to give"
    with scenarios {
  play(() => {
    (admin, (eve, eve_id)) = (signed_in("admin"), invited("eve", :admin))
    pat = invite(eve, "pat", :crew)
    eve.send(Server.people.set_role(id_of(eve, "pat"), :organizer))
    _ = invite(eve, "bo", :organizer)
    bo = invite(admin, "bo", :organizer)

    admin.send(Server.people.set_role(eve_id, :organizer))
    expect not accept(pat) and accept(bo)
    expect roles_listed(admin) == [("Admin", :admin), ("bo", :organizer), ("eve", :organizer)]
  })
}

test "such an invitation is withdrawn as if by hand, which lists its wristband" with scenarios {
  play(() => {
    (admin, (eve, eve_id)) = (sample_with_wristbands(), invited("eve", :admin))
    _ = invite(eve, "bo", :organizer, crew_named(eve, "Medics").id)
    admin.send(Server.people.set_disabled(eve_id, true))
    expect admin.send(Server.take_backs.list()).map(it => (it.wearer, it.crew, it.reason))
      == [("bo", "Medics", :left_crew)]
    expect accept(invite(admin, "bo", :crew))
  })
}

test "an invitation that's sent as its admin is disabled or demoted is refused or withdrawn"
    with scenarios {
  (is_demoted, is_sent_first) = (each(false, true), each(false, true))
  play(() => {
    (admin, (eve, eve_id)) = (signed_in("admin"), invited("eve", :admin))
    inviting = eve.new_call(Server.people.invite("ann", "ann@example.com", :admin))
    removing = admin.new_call(
      if is_demoted {
        Server.people.set_role(eve_id, :organizer)
      } else {
        Server.people.set_disabled(eve_id, true)
      }
    )

    (first, second) = if is_sent_first { (inviting, removing) } else { (removing, inviting) }
    replies = simulate(only: [], () => tasks.all(() => first.send(), () => second.send()))
    (sent, removed) = if is_sent_first { replies } else { (replies.1, replies.0) }
    expect removed.status() == 200 and sent.status() is 200 | 401 | 403
    expect roles_listed(admin).map(it => it.0) == ["Admin", "eve"]
  })
}

// ## Any mix of changes to accounts, against a plain model

// `code` is that of a link which should work.
data Account {
  id: Text,
  role: Role,
  given_by: Text,
  is_invited: Bool = false,
  is_disabled: Bool = false,
  code: Text? = none,
}

fn Account.is_working_admin(self) -> Bool {
  @role is :admin and not @is_invited and not @is_disabled
}

data Office { accounts: Map<Text, Account> = Map(), withdrawn_codes: List<Text> = [] }

type Move = invite | give_role | accept | withdraw | disable | enable | crash

fn Office.make(edit self, move: Move, by: Text, name: Text, role: Role) {
  admin = signed_in(by)
  if move is :invite {
    if @accounts.get(name) is some(taken) and (taken.is_disabled or not taken.is_invited) { return }
    code = invite(admin, name, role)
    @accounts[name] = Account { id: id_of(admin, name), role, given_by: by, is_invited: true, code }
    return
  }

  var account = @accounts.get(name) else return
  match move {
    :invite => {}
    :give_role => {
      admin.send(Server.people.set_role(account.id, role))
      (account.role, account.given_by) = (role, by)
    }
    :accept => {
      expect accept(account.code else return)
      (account.is_invited, account.code) = (false, none)
    }
    :withdraw => {
      if not account.is_invited { return }
      admin.send(Server.people.withdraw(account.id))
      return @withdraw(name)
    }
    :disable | :enable => {
      admin.send(Server.people.set_disabled(account.id, move is :disable))
      account.is_disabled = move is :disable
      if move is :disable { account.code = none }
    }
    :crash => {
      kill()
      start([])
    }
  }

  @accounts[name] = account
}

fn Office.withdraw(edit self, name: Text) {
  if @accounts.swap_remove(name)?.code is some(code) { @withdrawn_codes.push(code) }
}

// An invitation above crew only stands while whoever gave its role could give it again.
fn Office.drop_unbacked(edit self) {
  for name in @accounts.keys() {
    Account { role, given_by, is_invited, .. } = copy @accounts[name]
    if is_invited and role is not :crew and not @accounts[given_by].is_working_admin() {
      @withdraw(name)
    }
  }
}

test "whatever admins do, just the invitations that a working admin stands behind are left" (
  seed: u64,
) with scenarios {
  set_time_limit(2m)
  play(() => {
    var rng = random.new(seed), office = Office {}
    first = signed_in("admin")
    office.accounts["admin"] = Account { id: id_of(first, "admin"), role: :admin, given_by: "" }
    for name in ["eve", "fay"] {
      office.accounts[name] = Account {
        id: invited(name, :admin).1,
        role: :admin,
        given_by: "admin",
      }
    }

    moves = Move.all[..] + [Move.invite, :invite, :invite, :give_role, :give_role, :enable]
    for _ in 0..40 {
      admins = office.accounts.keys().filter(name => office.accounts[name].is_working_admin())
      by = admins[rng.below(admins.size)]
      others = ["eve", "fay", "ann", "bo", "cy"].filter(name => name != by)
      role: Role = [Role.crew, :organizer, :admin, :admin][rng.below(4)]
      office.make(moves[rng.below(moves.size)], by, others[rng.below(others.size)], role)
      office.drop_unbacked()

      listed = first.send(Server.people.list())
      expect listed.map(it => (it.id, it.role, it.is_invited, it.is_disabled)).sorted_by(it => it.0)
        == office.accounts.values()
          .map(it => (it.id, it.role, it.is_invited, it.is_disabled))
          .sorted_by(it => it.0)
    }

    for code in office.withdrawn_codes { expect not accept(code) }
    for account in office.accounts.values() {
      if account.code is some(code) { expect accept(code) }
    }
  })
}
