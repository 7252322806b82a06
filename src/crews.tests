import test_tabs { BrowserTab, css }
import server/scenarios { TestClient }
import ./account { signed_in }
import ./festival { ShownCrew }
import ./gates { GateDetails }
import ./main { play }
import ./scenes { crew_named, sample_festival, set_jobs, status_of, zone_named }
import ./zones { ZoneDetails }

test "a crew is cut off until gates lead to its job and back" with scenarios {
  play(() => {
    admin = signed_in("admin")
    camp = admin.send(Server.zones.add(ZoneDetails { name: "Camp", score: 1 }))
    stage = admin.send(Server.zones.add(ZoneDetails { name: "Stage", score: 8 }))
    _ = admin.send(Server.crews.add(CrewDetails { name: "Band", start: camp, jobs: [stage] }))
    expect admin.send(Server.festival.overview()).crews[0].jobs[0].plan == :cut_off(:no_way_in)

    _ = admin.send(Server.gates.add(GateDetails {
      name: "In",
      from: camp,
      to: stage,
      is_one_way: true,
    }))

    expect admin.send(Server.festival.overview()).crews[0].jobs[0].plan == :cut_off(:no_way_out)

    _ = admin.send(Server.gates.add(GateDetails {
      name: "Out",
      from: stage,
      to: camp,
      is_one_way: true,
    }))

    band = copy admin.send(Server.festival.overview()).crews[0]
    expect band.wristband == [camp, stage] and band.score == 9
  })
}

test "an edit or a delete from a screen that's out of date is refused" with scenarios {
  play(() => {
    admin = sample_festival()
    ShownCrew { id, details, .. } = crew_named(admin, "Medics")
    _ = admin.send(Server.crews.update(id, Edit.of(details, CrewDetails {
      ..details,
      name: "First Aid",
    })))

    late = Edit.of(details, CrewDetails { ..details, jobs: [zone_named(admin, "Backstage").id] })
    expect admin.send(Server.crews.update(id, late)) fails e and e.message.contains("changed")
    expect admin.send(Server.crews.delete(id, Seen.of(details))) fails e
      and e.message.contains("changed")
    expect crew_named(admin, "First Aid").details.jobs == details.jobs
  })
}

test "a crew with no job, with six, or with one zone twice is refused" with scenarios {
  play(() => {
    admin = sample_festival()
    medics = crew_named(admin, "Medics")
    for jobs in [List<ZoneId>(), [1, 2, 3, 4, 5, 6], [8, 5, 8], [8, 99]] {
      details = CrewDetails { ..medics.details, name: "Nurses", jobs }
      expect admin.send(Server.crews.add(details)) fails e and e.kind is :invalid
      expect admin.send(Server.crews.update(medics.id, Edit.of(medics.details, details))) fails e
        and e.kind is :invalid
    }

    expect crew_named(admin, "Medics") == medics
    _ = admin.send(Server.crews.add(CrewDetails {
      name: "Nurses",
      start: 1,
      jobs: [1, 2, 3, 4, 5],
    }))
  })
}

// ## Through the page

fn jobs_of(organizer: TestClient, crew: Str) -> List<Text> {
  zones = copy organizer.send(Server.festival.overview()).zones
  crew_named(organizer, crew).details.jobs
    .filter_map(id => zones.first_where(it => it.id == id))
    .map(it => Text(it.name))
}

test "an organizer adds jobs, puts them in order and removes them" with scenarios, test_tabs {
  play(() => {
    admin = sample_festival()
    tab = admin.open_tab("/crews/{crew_named(admin, "Medics").id}")
    tab.click("Edit crew")
    for i, zone in ["Press Pit", "Main Stage"] {
      tab.click("Add a job")
      tab.type("Job {i + 2}", zone)
    }

    tab.focus("Move job 3")
    for key in ["space", "ArrowUp", "ArrowUp", "space"] { tab.press(key) }
    expect tab.is_focused("Move job 1")
    tab.click("Save")
    expect jobs_of(admin, "Medics") == ["Main Stage", "Arena", "Press Pit"]
    expect tab.has_text(css("hgroup"), "Works in Main Stage, Arena, Press Pit · Total score 25")

    tab.click("Edit crew")
    tab.click("Remove job 2")
    tab.click("Add a job")
    tab.type("Job 3", "Food Court")
    tab.click("Remove job 1")
    tab.click("Save")
    expect jobs_of(admin, "Medics") == ["Press Pit", "Food Court"]
  })
}

table BadJobs | zones: Str               | message: Str {
  blank       | "Choose a zone"          | "This is required."
  six         | "Arena,Backstage,Main Stage,Press Pit,Food Court,Crew Camp" | "A crew has from 1 to 5 jobs."
  twice       | "Arena,Main Stage,Arena" | "Arena is listed twice. Each job is in a different zone."
}

test "a form whose jobs are refused says why, and keeps all that was entered"
    with scenarios, test_tabs {
  (bad, is_new) = (each(BadJobs.all), each(true, false))
  play(() => {
    admin = sample_festival()
    before = admin.send(Server.festival.overview())
    tab = admin.open_tab(if is_new { "/crews" } else { "/crews/{crew_named(admin, "Medics").id}" })
    tab.click(if is_new { "Add crew" } else { "Edit crew" })
    var fields: List<(Text, Text)> = [("Name", "Nurses"), ("Starts from", "Loading Dock")]
    zones = bad.zones.split(',').list()
    for i, zone in zones {
      if i > 0 { tab.click("Add a job") }
      fields.push((if zones.size == 1 { "Works in" } else { "Job {i + 1}" }, zone))
    }

    for (label, text) in fields { tab.type(label, text) }
    entered = fields.map(((label, _)) => tab.value(label))
    tab.click(if is_new { "Add" } else { "Save" })
    expect tab.texts(css(".job-fields .field-error")) == [bad.message]
    expect fields.map(((label, _)) => tab.value(label)) == entered
    expect admin.send(Server.festival.overview()) == before
  })
}

test "a job with no way in adds no zone, and keeps its zone from being deleted"
    with scenarios, test_tabs {
  play(() => {
    admin = sample_festival()
    (before, tent) = (crew_named(admin, "Medics"), ZoneDetails { name: "Tent", score: 2 })
    id = admin.send(Server.zones.add(tent))
    set_jobs(admin, "Medics", ["Arena", "Tent"])
    expect status_of(admin, "Medics") == ["To collect", "Partly cut off"]
    expect crew_named(admin, "Medics").wristband == before.wristband
    expect admin.open_tab("/wristbands").count(css("[aria-label='Wristband of Medics'] .badge"))
      == 6
    expect admin.send(Server.zones.delete(id, Seen.of(tent))) fails e
      and e.message == "Medics starts or works here. Move that crew first."

    set_jobs(admin, "Medics", ["Arena"])
    admin.send(Server.zones.delete(id, Seen.of(tent)))
  })
}

test "the table has each crew's wristband and score" with scenarios, test_tabs {
  play(() => {
    tab = sample_festival().open_tab("/crews")
    expect tab.texts(css("tbody td:nth-child(1)")) == [
      "Artist Liaison", "Cash Runners", "Coffee Cart", "Fireworks", "Medics", "Noodle Bar",
      "Photographers", "Stagehands",
    ]
    expect tab.texts(css("tbody td:nth-child(4)")) == ["12", "21", "11", "", "11", "11", "16", "21"]
    expect tab.texts(css("tbody tr:nth-child(8) .badge"))
      == ["Loading Dock", "Crew Camp", "Production Yard", "Backstage", "Main Stage"]
    expect tab.texts(css("tbody tr:nth-child(4) .status")) == ["Cut off"]
    expect tab.is_visible("Pyro Store, where the crew works, is off limits.")
  })
}

test "an organizer adds a crew, keeps it out of zones, and deletes it" with scenarios, test_tabs {
  play(() => {
    tab = sample_festival().open_tab("/crews")
    tab.click("Add crew")
    tab.type("Name", "Taco Truck")
    tab.type("Starts from", "Crew Camp")
    tab.type("Works in", "Food Court")
    tab.click("Add")
    expect tab.texts(css(".way-in b"))
      == ["Crew Camp", "Loading Dock", "Service Road", "Food Court"]
    expect tab.texts(css(".way-out small"))
      == ["Through Food Arch", "Through Turnstile (one-way)", "Through Camp Gate"]
    expect tab.has_text(css("hgroup"), "Total score 11")

    keep_out_of(tab, "Service Road")
    expect tab.texts(css(".wristband .badge"))
      == ["Crew Camp", "Production Yard", "Backstage", "Arena", "Food Court"]
    expect tab.has_text(css("hgroup"), "Kept out of Service Road · Total score 13")

    keep_out_of(tab, "Backstage")
    expect tab.is_visible("There's no way in from Crew Camp to Food Court.")
    expect tab.count(css(".wristband")) == 0

    tab.click("Delete crew")
    tab.click("Delete")
    expect tab.address() == "/crews" and not tab.is_visible("Taco Truck")
  })
}

fn keep_out_of(tab: BrowserTab, zone: Str) {
  tab.click("Edit crew")
  tab.type("Off limits to this crew", zone)
  tab.click(css("[role=option]", text: zone))
  tab.click("Save")
}

test "a zone that's typed but not picked stops the save" with scenarios, test_tabs {
  play(() => {
    admin = sample_festival()
    stagehands = crew_named(admin, "Stagehands")
    tab = admin.open_tab("/crews/{stagehands.id}")
    tab.click("Edit crew")
    tab.type("Off limits to this crew", "Backstage")
    tab.click("Save")
    expect tab.count(css("dialog")) == 1
    expect tab.texts(css(".stack:has(#barred) .field-error")) == [unpicked_message]
    expect crew_named(admin, "Stagehands") == stagehands

    tab.click("Off limits to this crew")
    tab.click(css("[role=option]", text: "Backstage"))
    tab.click("Save")
    expect tab.count(css("dialog")) == 0
    expect tab.is_visible("There's no way in from Loading Dock to Main Stage.")
  })
}

const unpicked_message = "Pick a zone from the list, or clear this box."

// What's left in the box: a zone's name, part of one, no zone's, one that's picked, or just spaces.
table Leftover | typed: Str  | stops_save: Bool {
  nothing      | ""          | false
  spaces       | "  \u{a0}"  | false
  whole_name   | "Backstage" | true
  part         | " back"     | true
  no_zone      | "Moon"      | true
  picked       | "Press Pit" | true
}

test "a crew's form saves all that was entered, or saves nothing and keeps it all"
    with scenarios, test_tabs {
  set_time_limit(2m)
  (leftover, is_new) = (each(Leftover.all), each(true, false))
  play(() => {
    admin = sample_festival()
    before = admin.send(Server.festival.overview())
    tab = admin.open_tab(if is_new { "/crews" } else { "/crews/{crew_named(admin, "Medics").id}" })
    tab.click(if is_new { "Add crew" } else { "Edit crew" })
    tab.type("Off limits to this crew", "pit")
    tab.click(css("[role=option]", text: "Press Pit"))
    fields: [(Str, Str)] = [
      ("Name", "Riggers"),
      ("Starts from", "Loading Dock"),
      ("Works in", "Food Court"),
      ("Off limits to this crew", leftover.typed),
    ]
    for (label, text) in fields { tab.type(label, text) }
    entered = fields.map(((label, _)) => tab.value(label))
    tab.press_in("Name", "enter")

    if leftover.stops_save {
      expect admin.send(Server.festival.overview()) == before
      expect tab.texts(css(".stack:has(#barred) .field-error")) == [unpicked_message]
      expect fields.map(((label, _)) => tab.value(label)) == entered
      tab.type("Off limits to this crew", "")
      tab.focus("Name")  // The open list would cover the button.
      tab.click(if is_new { "Add" } else { "Save" })
    }

    expect tab.count(css("dialog")) == 0
    expect crew_named(admin, "Riggers").details == CrewDetails {
      name: "Riggers",
      start: zone_named(admin, "Loading Dock").id,
      jobs: [zone_named(admin, "Food Court").id],
      barred: [zone_named(admin, "Press Pit").id],
    }
  })
}
