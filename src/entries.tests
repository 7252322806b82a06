import server/scenarios { TestClient }
import ./crews { CrewDetails }
import ./gates { GateDetails }
import ./main { play }
import ./sample { sample_festival }
import ./zones { ZoneDetails }

table Kind | taken: Str {
  zone     | "Main Stage"
  gate     | "Stage Door"
  crew     | "Noodle Bar"
}

fn add(admin: TestClient, kind: Kind, name: Name) {
  match kind {
    :zone => _ = admin.send(Server.zones.add(ZoneDetails { name, score: 0 }))
    :gate =>
      _ = admin.send(Server.gates.add(GateDetails { name, from: 1, to: 2, is_one_way: false }))
    :crew => _ = admin.send(Server.crews.add(CrewDetails { name, start: 1, work: 2 }))
  }
}

test "a second space, or a character that doesn't show, doesn't make a new name" with scenarios {
  kind = each(Kind.all)
  play(() => {
    admin = sample_festival()
    for gap in ["  ", "\u{a0}", " \u{200b}"] {
      expect add(admin, kind, Name(kind.taken.replace(" ", gap))) fails e
        and e.message == "There's already a {kind.name} called {kind.taken}."
    }
  })
}
