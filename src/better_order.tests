import random
import tasks
import test_tabs { css, wait }
import server/scenarios { TestClient }
import ./closures
import ./main { play }
import ./planner { random_festival, some_zones, tangled_festival, tied_festival }
import ./printed_bands { Printed }
import ./scenes {
  crew_member, crew_named, gates_of, hand_out, invited, look_at_gate, open_crew, recorded,
  rename_zone, sample_festival, set_jobs, status_of, switch_gate,
}

// Every order, from today's on, as a dictionary would list them by their places in today's.
fn every_order(job_zones: [ZoneId]) -> List<List<ZoneId>> {
  if job_zones.is_empty() { return [[]] }
  job_zones.flat_map(
    first => every_order(job_zones.filter(it => it != first)).map(rest => [first] + rest)
  )
}

test "the offer is the first of the lowest orders, found by saving each of them in turn" (
  seed: u64,
) {
  var rng = random.new(seed)
  for grounds in [random_festival(seed).0, tangled_festival(seed).0, tied_festival(edit rng)] {
    var job_zones = grounds.zones.keys()
    rng.shuffle(edit job_zones)
    job_zones.truncate(2 + rng.below(4))
    worn = some_zones(edit rng).map(id => Printed { id, name: "Zone" })
    now = Moment.epoch()
    crew = Crew {
      name: "Crew",
      start: 0,
      barred: [],
      jobs: [],
      planned_at: now,
      handed_out: if worn.is_empty() { none } else { worn },
    }.with_jobs(job_zones, grounds, now)

    orders = every_order(job_zones)
    scores = orders.map(
      order => crew.with_jobs(order, grounds, now)
        .wristband()
        .sum(id => Int(grounds.zones[id].score))
    )
    lowest = scores.min() else panic("there's an order")
    position = scores.find(lowest) else panic("it's one of them")
    expect scores[0] == score_of(crew.jobs, grounds)
    match improved(crew, grounds, now) {
      some((offered, _)) =>
        expect position > 0 and offered.jobs == orders[position] and offered.score == lowest
      none => expect position == 0
    }
  }
}

fn offer_for(organizer: TestClient, crew: Str) -> Offer? {
  organizer.send(Server.better_order.offer(crew_named(organizer, crew).id))
}

test "an organizer is offered a better order and takes it, and a medic can do neither"
    with scenarios, test_tabs {
  play(() => {
    (admin, (olu, _)) = (sample_festival(), invited("olu", :organizer))
    hand_out(admin, "Medics")
    set_jobs(admin, "Medics", ["Arena", "Main Stage"])
    expect status_of(admin, "Medics") == ["To swap"]
    tab = open_crew(olu, "Medics")
    expect tab.has_text(css("hgroup"), "Total score 26")
    expect tab.texts(css(".hand-out p"))
      == ["The crew's wristband is out of date. Gains Backstage, Main Stage."]
    expect gates_of(tab, "way-in") == ["Dock Gate", "Goods In", "Kitchen Gate", "Food Arch"]
    expect tab.texts(css(".order-offer p")) == [
      "The order Main Stage, Arena would score 20. Loses Loading Dock, Service Road, Food Court.",
    ]

    (mo, id) = (crew_member(admin, "mo", "Medics"), crew_named(admin, "Medics").id)
    seen = Seen.of(offer_for(admin, "Medics") else panic("there's one"))
    expect mo.send(Server.better_order.offer(id)) fails e and e.kind is :forbidden
    expect mo.send(Server.better_order.accept(id, seen)) fails e and e.kind is :forbidden
    expect mo.open_tab("/").count(css(".order-offer")) == 0

    // Planning the crews again doesn't take the offer.
    switch_gate(admin, "Pit Steps")
    expect crew_named(admin, "Medics").score == 26

    tab.click("Take this order")
    expect tab.has_text(css("hgroup"), "Works in Main Stage, Arena · Total score 20")
    expect tab.count(css(".order-offer")) == 0
    expect gates_of(tab, "way-in") == ["Camp Gate", "Truck Ramp", "Stage Door"]
    tab.click(css("[role=tab]", text: "Arena"))
    expect gates_of(tab, "way-in") == ["Camp Gate", "Truck Ramp", "Checkpoint"]
    expect gates_of(tab, "way-out") == ["Turnstile", "Camp Gate"]

    tab.visit("/activity")
    expect tab.texts(css(".activity p"))[0]
      == "olu took the better order for Medics: Main Stage, Arena"
  })
}

test "an offer that has gone is refused" with scenarios, test_tabs {
  play(() => {
    (admin, (olu, _)) = (sample_festival(), invited("olu", :organizer))
    set_jobs(admin, "Medics", ["Arena", "Press Pit", "Main Stage"])
    tab = open_crew(olu, "Medics")
    expect tab.has_text(css("hgroup"), "Total score 31")
    expect tab.texts(css(".order-offer b"))
      == ["The order Main Stage, Arena, Press Pit would score 25."]

    tab.set_network(:late_request(1s), only: "/_calls/better_order/accept")
    tab.click("Take this order")
    switch_gate(admin, "Stage Door")
    wait(3s)
    expect tab.has_text(css("body"), "That offer has changed or gone since you looked.")
    expect tab.has_text(css("hgroup"), "Works in Arena, Press Pit, Main Stage · Total score 16")
    expect tab.count(css(".order-offer")) == 0 and offer_for(admin, "Medics") is none
  })
}

test "an offer whose order, score or zones have changed is refused, and a new name doesn't count"
    with scenarios {
  play(() => {
    admin = sample_festival()
    set_jobs(admin, "Medics", ["Arena", "Press Pit", "Main Stage"])
    (id, first) =
      (crew_named(admin, "Medics").id, offer_for(admin, "Medics") else panic("there's one"))
    set_jobs(admin, "Medics", ["Press Pit", "Arena", "Main Stage"])
    second = offer_for(admin, "Medics") else panic("there's one")
    expect second.score == first.score and second.jobs != first.jobs
    for stale in [first, Offer { ..second, score: 24 }, Offer { ..second, loses: [] }] {
      expect admin.send(Server.better_order.accept(id, Seen.of(stale))) fails e
        and e.message.contains("changed or gone")
    }

    rename_zone(admin, "Food Court", "Canteen")
    admin.send(Server.better_order.accept(id, Seen.of(second)))
    expect crew_named(admin, "Medics").details.jobs == second.jobs
  })
}

test "an offer that's taken as a gate closes is only accepted if it came first" with scenarios {
  play(() => {
    (admin, (olu, _)) = (sample_festival(), invited("olu", :organizer))
    set_jobs(admin, "Medics", ["Arena", "Main Stage"])
    seen = Seen.of(offer_for(admin, "Medics") else panic("there's one"))
    taking = admin.new_call(Server.better_order.accept(crew_named(admin, "Medics").id, seen))
    closing = olu.new_call(Server.closures.switch(look_at_gate(olu, "Stage Door")))
    (taken, closed) = simulate(only: [], () => tasks.all(() => taking.send(), () => closing.send()))

    last = copy recorded(admin)[0]
    expect closed.status() == 200 and taken.status() is 200 | 400 and last == "closed Stage Door"
    expect (crew_named(admin, "Medics").details.jobs == seen.value.jobs) == (taken.status() == 200)
    expect crew_named(admin, "Medics").score == 11
  })
}
