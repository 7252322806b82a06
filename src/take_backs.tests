import calls { Seen }
import test_tabs { css }
import server/scenarios { TestClient }
import ./closures
import ./crews
import ./main { play }
import ./people { id_of }
import ./sample { crew_named, zone_named }
import ./wristbands { crew_member, sample_with_wristbands }

fn switch_zone(organizer: TestClient, zone: Str) {
  forecast = organizer.send(Server.closures.forecast(:zone(zone_named(organizer, zone).id)))
  _ = organizer.send(Server.closures.switch(Seen.of(forecast?.decision else panic("it exists"))))
}

fn delete_crew(organizer: TestClient, name: Str) {
  crew = crew_named(organizer, name)
  organizer.send(Server.crews.delete(crew.id, Seen.of(crew.details)))
}

// ## Through the page

table Loss | whose: Str {
  cut_off  | "Cash Runners"
  deleted  | "Cash Runners"
  removed  | "mo"
  disabled | "mo"
}

test "a zone's panel names whoever is left with a wristband for it" with scenarios, test_tabs {
  loss = each(Loss.all)
  play(() => {
    admin = sample_with_wristbands()
    _ = crew_member(admin, "mo", "Cash Runners")
    (mo, runners) = (id_of(admin, "mo"), crew_named(admin, "Cash Runners").id)
    match loss {
      :cut_off => switch_zone(admin, "Cash Office")
      :deleted => delete_crew(admin, "Cash Runners")
      :removed => admin.send(Server.people.leave_crew(mo, runners))
      :disabled => admin.send(Server.people.set_disabled(mo, true))
    }

    tab = admin.open_tab("/map?zone={zone_named(admin, "Cash Office").id}")
    expect not tab.is_visible("On 0 wristbands")
    expect tab.texts(css(".strays b")) == [loss.whose]
  })
}
