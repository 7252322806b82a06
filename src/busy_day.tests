// A long day of every kind of change, on a festival that's small enough for the slow model. After
// each one, all that the organizers and the crews are sent is checked against that.
import random
import test_tabs { BrowserTab, css, wait }
import server/scenarios { kill, start, TestClient }
import ../share/crew_effects { Effect, EffectKind }
import ../share/grounds { Name, Score, ZoneId }
import ../share/jobs { PlannedJob }
import ../share/route { Job }
import ./better_order
import ./crew { CrewId }
import ./festival { Overview, ShownCrew }
import ./main { play }
import ./plain_festival { Festival, PlainCrew, small_festival, steps_of }
import ./scenes { change_it, hand_it_in, invited }
import ./slow_model { expect_best, History }
import ./take_backs
import ./wristbands

type Change =
  | add_zone
  | edit_zone
  | rename_zone
  | move_zone
  | switch_zone
  | delete_zone
  | add_gate
  | edit_gate
  | switch_gate
  | close_gates
  | open_gates
  | delete_gate
  | add_crew
  | edit_crew
  | take_offers
  | hand_out
  | delete_crew
  | join
  | leave
  | disable
  | enable
  | mark
  | crash

// Returns the forecast, if the change has one.
fn make(
  edit festival: Festival,
  change: Change,
  people: [Text],
  edit rng: random.Rng,
) -> List<Effect>? {
  zones = festival.grounds.zones.keys()
  [zone, other] = List.filled_by(2, _ => zones[rng.below(zones.size)]) else panic("there are two")
  (gates, crews) = (festival.grounds.gates.keys(), festival.crews.keys())
  (gate, crew) = (rng.choice(gates), rng.choice(crews))
  person_id = people[rng.below(people.size)]
  (score, is_one_way) = (Score(rng.below(3)), rng.below(2) == 0)
  barred: List<ZoneId> = if rng.below(2) == 0 { [zones[rng.below(zones.size)]] } else { [] }

  var jobs = copy zones
  rng.shuffle(edit jobs)
  jobs.truncate(1 + rng.below(4))

  match change {
    :add_zone => if zones.size < 7 { _ = festival.add_zone(score) }
    :edit_zone => festival.edit_zone(zone, score)
    :rename_zone => {
      // A name from a wristband goes to the zone that it was printed for, or to any other.
      printed = try rng.choice(festival.crews.values().flat_map(it => it.worn else []))
      id = if rng.below(2) == 0 and zones.has(printed.id) { printed.id } else { zone }
      festival.rename_zone(id, Name(printed.name.upper_ascii()))
    }
    :move_zone => festival.move_zone(zone)
    :switch_zone => return festival.switch(:zone(zone))
    :delete_zone => if zones.size > 1 { festival.delete_zone(max(zone, other)) }
    :add_gate => festival.add_gate(zone, other, is_one_way)
    :edit_gate => return festival.edit_gate(try gate, zone, is_one_way)
    :switch_gate => return festival.switch(:gate(try gate))
    :close_gates | :open_gates => {
      var ticked = copy gates
      rng.shuffle(edit ticked)
      ticked.truncate(2 + rng.below(if change is :close_gates { 2 } else { 8 }))
      return festival.set_gates(ticked, change is :close_gates)
    }
    :delete_gate => festival.delete_gate(try gate)
    :add_crew => _ = festival.add_crew(zone, jobs, barred)
    :edit_crew => festival.edit_crew(try crew, jobs, barred)
    :take_offers => festival.take_offers()
    :hand_out => festival.hand_out(try crew)
    :delete_crew => festival.delete_crew(try crew)
    :join => festival.join(person_id, try crew)
    :leave => festival.leave(person_id, try crew)
    // The others would be signed out, and their screens are checked.
    :disable | :enable => festival.set_disabled(try people.last(), change is :disable)
    :mark => {
      count = festival.to_take_back().size
      if count > 0 { festival.mark(rng.below(count)) }
    }
    :crash => {
      kill()
      start([])
    }
  }

  none
}

fn expect_same_site(festival: Festival, overview: Overview) {
  expect overview.zones.map(zone => (zone.id, zone.name, zone.score, zone.is_off_limits))
    == festival.grounds.zones.map((id, zone) => (id, zone.name, zone.score, zone.is_off_limits))
  expect overview.gates.map(it => (it.id, it.name, it.from, it.to, it.is_one_way, it.is_closed))
    == festival.grounds.gates.map(
      (id, it) => (id, it.name, it.from, it.to, it.is_one_way, it.is_closed)
    )
  expect overview.crews.map(crew => (crew.id, crew.details))
    == festival.crews.map((id, crew) => (id, crew.details))
}

fn zones_passed(job: PlannedJob) -> List<ZoneId> {
  :routed(route) = job.plan else return []
  steps_of([job]).flat_map(step => [step.from, step.to]) + [route.start]
}

// A job in a new zone keeps the last route of the one whose place it has taken.
fn last_route(crew: PlainCrew, position: Int) -> List<ZoneId> {
  for at, was in crew.jobs {
    is_new = not crew.jobs.any(it => it.work == crew.details.jobs[position])
    is_moved = is_new and at == position and not crew.details.jobs.has(was.work)
    if is_moved or was.work == crew.details.jobs[position] { return zones_passed(was) }
  }

  []
}

fn expect_right_routes(festival: Festival, shown: ShownCrew) {
  PlainCrew { details, worn, .. } = festival.crews[shown.id]
  expect shown.jobs.map(job => job.work) == details.jobs
  var passed = List<ZoneId>()
  for position, planned in shown.jobs {
    job = Job { start: details.start, work: planned.work, barred: details.barred }
    expect_best(planned.plan, festival.grounds, job, History {
      worn: worn?.map(zone => zone.id),
      on_last_route: last_route(festival.crews[shown.id], position),
      of_earlier_jobs: passed,
    })

    passed.extend(zones_passed(planned))
  }

  score = shown.wristband.sum(id => Int(festival.grounds.zones[id].score))
  expect shown.wristband.sorted() == festival.grounds.zones.keys().filter(id => passed.has(id))
  expect shown.score == if passed.is_empty() { none } else { some(score) }
  expect (shown.band is :not_handed_out) == (worn is none)
  expect (shown.band is :to_take_back) == (worn is not none and passed.is_empty())
  expect (shown.band is :current) == festival.is_current(shown.id, shown.wristband)
}

// A crew, and its jobs that were lost, regained and rerouted.
type Outcome = (CrewId, EffectKind, List<ZoneId>, List<ZoneId>, List<ZoneId>)

fn what_happened(festival: Festival, shown: ShownCrew) -> Outcome? {
  var lost = List<ZoneId>(), regained = List<ZoneId>(), rerouted = List<ZoneId>()
  for i, job in shown.jobs {
    match (festival.crews[shown.id].jobs[i].plan, job.plan) {
      (:routed(_), :cut_off(_)) => lost.push(job.work)
      (:cut_off(_), :routed(_)) => regained.push(job.work)
      (:routed(was), :routed(now)) if was != now => rerouted.push(job.work)
      else => {}
    }
  }

  if (lost + regained + rerouted).is_empty() { return none }
  kind = kind_of(lost.size, regained.size, shown.jobs.count(job => job.plan is :routed(_)))
  (shown.id, kind, lost, regained, rerouted)
}

table kind_of(lost: Int, regained: Int, left: Int) -> EffectKind {
  0 | 0 | _ => :rerouted
  0 | _ | _ => :reconnected
  _ | _ | 0 => :cut_off
  _ | _ | _ => :partly_cut_off
}

fn as_forecast(effect: Effect) -> Outcome {
  (
    effect.crew_id,
    effect.kind,
    effect.lost.map(it => it.work),
    effect.regained.map(it => it.work),
    effect.rerouted.map(it => it.work),
  )
}

// A crew member is sent what the organizers see of their crew, and no more of the site than it
// uses.
fn expect_own_pass(member: TestClient, own: ShownCrew?, overview: Overview) {
  sent = member.send(Server.wristbands.mine())
  expect sent?.crew == own
  (some(pass), some(crew)) = (sent, own) else return
  needed = crew.wristband + [crew.details.start] + crew.details.jobs
  steps = steps_of(crew.jobs)
  expect pass.zones == overview.zones.filter(zone => needed.has(zone.id))
  expect pass.gates == overview.gates.filter(gate => steps.any(step => step.gate == gate.id))
}

fn expect_own_notice(festival: Festival, phone: BrowserTab, id: Text) {
  notice = if phone.count(css(".wristband")) > 0 { change_it } else { hand_it_in }
  is_listed = festival.to_take_back().any(entry => entry.told.has(id))
  expect phone.texts(css(".alert")).filter(text => text.contains("old wristband"))
    == List.filled(if is_listed { 1 } else { 0 }, Text(notice))
}

fn expect_right_take_backs(festival: Festival) {
  listed = festival.admin.send(Server.take_backs.list())
  expect listed.map(it => (it.wearer, it.reason, it.zones))
    == festival.to_take_back().map(it => (it.whose, it.reason, it.zones))
  expect festival.admin.send(Server.take_backs.count()) == listed.size
  for id in festival.grounds.zones.keys() {
    strays = festival.admin.send(Server.take_backs.strays(id))
    expect strays.map(it => it.wearer).sorted() == festival.strays(id).sorted()
  }
}

fn check_all(edit festival: Festival, members: [(TestClient, Text)], forecast: List<Effect>?) {
  overview = festival.admin.send(Server.festival.overview())
  expect_same_site(festival, overview)
  if forecast is some(effects) {
    expect effects.map(as_forecast)
      == overview.crews.filter_map(shown => what_happened(festival, shown))
  }

  for shown in overview.crews {
    expect_right_routes(festival, shown)
    edit crew = festival.crews[shown.id]
    (crew.jobs, crew.zones) = (shown.jobs, shown.wristband)
  }

  expect_right_take_backs(festival)
  for (member, id) in members {
    own = overview.crews.first_where(crew => festival.memberships.get(id) == crew.id)
    expect_own_pass(member, own, overview)
  }
}

test "through a day of every kind of change, all that's sent agrees with the slow model" (seed: u64)
    with scenarios, test_tabs {
  set_time_limit(2m)
  play(() => {
    var rng = random.new(seed), festival = small_festival()
    members = [invited("mo"), invited("nia")]
    for i, crew_id in festival.crews.keys() { festival.join(members[i].1, crew_id) }

    // The second crew has three jobs, and the last is unreachable. The first two would score less
    // the other way round.
    zones = festival.grounds.zones.keys()
    festival.edit_crew(festival.crews.keys()[1], [zones[4], zones[2], zones[5]], [])
    expect festival.admin.send(Server.better_order.offer(festival.crews.keys()[1])) is not none
    people = members.map(((_, id)) => id) + [invited("kit").1]
    check_all(edit festival, members, none)

    // The first crew starts the day with a wristband, and with someone who may be disabled.
    first = festival.crews.keys()[0]
    festival.hand_out(first)
    festival.join(people[2], first)

    // Every kind of change comes twice. Closures and hand-outs come more often, as on a real day.
    var changes = List<Change>()
    for _ in 0..2 {
      changes.extend(Change.all)
      changes.extend([:switch_gate, :switch_gate, :hand_out, :add_gate])
    }

    rng.shuffle(edit changes)
    phones = members.map(((member, _)) => member.open_tab("/"))
    for change in changes {
      forecast = make(edit festival, change, people, edit rng)
      check_all(edit festival, members, forecast)
      wait(if change is :crash { 30s } else { 2s })
      for i, phone in phones { expect_own_notice(festival, phone, members[i].1) }
    }
  })
}
