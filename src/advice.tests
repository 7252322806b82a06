import calls { Edit }
import random
import test_tabs { css }
import server/scenarios
import ../share/grounds { max_zones }
import ./crews { CrewDetails }
import ./festival { ShownCrew }
import ./main { play }
import ./plain_festival { Festival, small_festival }
import ./planner { random_festival, tangled_festival }
import ./scenes { crew_named, look_at_gate, sample_festival, set_jobs, switch_gate, zone_named }

test "a job's vital gates are just those whose closing leaves it no route" (seed: u64) {
  for (grounds, job) in [
    random_festival(seed),
    random_festival(seed, most_zones: max_zones),
    tangled_festival(seed),
  ] {
    plan = planner.plan(grounds, job)
    needed = grounds.gates.keys().filter(id => {
      var after = copy grounds
      _ = after.gates.swap_remove(id)
      plan is :routed(_) and planner.obstacle(after, job) is not none
    })

    expect vital_gates(grounds, job, plan) == Set.of(needed)
  }
}

test "each gate's lifeline has just the jobs that its forecast loses" with scenarios {
  play(() => {
    admin = sample_festival()
    set_jobs(admin, "Medics", ["Main Stage", "Arena", "Pyro Store", "Cash Office"])
    switch_gate(admin, each("Yard Gate", "Goods In", "Checkpoint"))
    lifelines = admin.send(Server.advice.lifelines())
    for gate in admin.send(Server.festival.overview()).gates {
      listed = lifelines.first_where(it => it.gate == gate.id)?.jobs else []
      expect listed.map(job => (job.crew_id, job.work)).sorted()
        == look_at_gate(admin, gate.name).value.losses.map(loss => (loss.crew_id, loss.work))
    }
  })
}

test "the table of gates says who uses each, and who depends on it" with scenarios, test_tabs {
  play(() => {
    tab = sample_festival().open_tab("/gates")
    tab.type(css("input[type=search]"), "Dock Gate")
    expect tab.texts(css("tbody td")) == [
      "Dock Gate",
      "Crew Camp ↔ Loading Dock",
      "Two-way",
      "Open",
      "6",
      "Coffee Cart, Stagehands",
    ]
  })
}

test "the table of gates names the jobs that a crew with several would lose"
    with scenarios, test_tabs {
  play(() => {
    admin = sample_festival()
    set_jobs(admin, "Medics", ["Arena", "Main Stage"])
    tab = admin.open_tab("/gates")
    tab.type(css("input[type=search]"), "Stage Door")
    expect tab.texts(css("tbody td"))[4..] == ["2", "Medics (Main Stage), Stagehands"]
  })
}

test "a crew that's cut off is shown with just the gates that would help it"
    with scenarios, test_tabs {
  play(() => {
    admin = sample_festival()
    for gate in ["Goods In", "Pit Steps"] { switch_gate(admin, gate) }
    tab = admin.open_tab("/map")
    tab.click("Route of Fireworks")
    expect tab.texts(css(".remedies a")) == ["Pyro Store"]

    tab.click("Back to all crews")
    tab.click("Route of Coffee Cart")
    expect tab.texts(css(".remedies a")) == ["Goods In", "Yard Gate"]
    expect tab.is_visible("Letting this crew into Backstage would give it a route.")
    tab.click("Yard Gate")
    expect tab.is_visible("1 crew will be back on a route.")
  })
}

test "a crew that's cut off by its own bar is shown with the zone to let it into"
    with scenarios, test_tabs {
  play(() => {
    admin = sample_festival()
    ShownCrew { id, details, .. } = crew_named(admin, "Stagehands")
    barred = CrewDetails { ..details, barred: [zone_named(admin, "Backstage").id] }
    _ = admin.send(Server.crews.update(id, Edit.of(details, barred)))

    tab = admin.open_tab(each("/crews/{id}", "/map?crew={id}"))
    expect not tab.is_visible("Opening just one gate or zone wouldn't be enough.")
    expect tab.is_visible("Letting this crew into Backstage would give it a route.")
  })
}

fn has_route(festival: Festival, id: CrewId, work: ZoneId) -> Bool {
  overview = festival.admin.send(Server.festival.overview())
  overview.crews.any(
    crew => crew.id == id and crew.jobs.any(job => job.work == work and job.plan is :routed(_))
  )
}

// Really switches each gate and zone, and lifts each of the crew's bars, and then takes that back.
fn names_that_help(edit festival: Festival, id: CrewId, work: ZoneId) -> List<Text> {
  var helpful = List<Text>()
  for (barrier, name) in festival.grounds.gates.map((it, gate) => (Barrier.gate(it), gate.name))
      + festival.grounds.zones.map((it, zone) => (Barrier.zone(it), zone.name)) {
    _ = festival.switch(barrier)
    if has_route(festival, id, work) { helpful.push(name) }
    _ = festival.switch(barrier)
  }

  CrewDetails { jobs, barred, .. } = copy festival.crews[id].details
  for bar in barred {
    festival.edit_crew(id, jobs, barred.filter(other => other != bar))
    if has_route(festival, id, work) { helpful.push(festival.grounds.zones[bar].name) }
  }

  festival.edit_crew(id, jobs, barred)
  helpful
}

test "an unreachable job's remedies are just the single changes that give it a route" (seed: u64)
    with scenarios {
  play(() => {
    var rng = random.new(seed), festival = small_festival()
    (zones, gates) = (festival.grounds.zones.keys(), festival.grounds.gates.keys())
    id = festival.crews.keys()[rng.below(2)]

    festival.edit_crew(id, [zones[3], zones[4]], festival.crews[id].details.barred)
    work = zones[3 + rng.below(2)]

    // Things are shut at random until that job is unreachable.
    while has_route(festival, id, work) {
      zone = zones[rng.below(zones.size)]
      CrewDetails { jobs, barred, .. } = copy festival.crews[id].details
      match rng.below(3) {
        0 => _ = festival.switch(:gate(gates[rng.below(gates.size)]))
        1 => _ = festival.switch(:zone(zone))
        else => festival.edit_crew(id, jobs, zones.filter(it => it == zone or barred.has(it)))
      }
    }

    offered = festival.admin.send(Server.advice.remedies(id, work)).map(remedy => remedy.name)
    expect offered == names_that_help(edit festival, id, work)
  })
}
