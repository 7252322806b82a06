import server/scenarios
import ./account { signed_in }
import ./gates { GateDetails }
import ./main { play }
import ./zones { ZoneDetails }
import ./festival

test "a crew is cut off until gates lead to its job and back" with scenarios {
  play(() => {
    admin = signed_in("admin")
    camp = admin.send(Server.zones.add(ZoneDetails { name: "Camp", score: 1 }))
    stage = admin.send(Server.zones.add(ZoneDetails { name: "Stage", score: 8 }))
    _ = admin.send(Server.crews.add(CrewDetails { name: "Band", start: camp, work: stage }))
    expect admin.send(Server.festival.overview()).crews[0].plan == :cut_off(:no_way_in)

    _ = admin.send(Server.gates.add(GateDetails {
      name: "In",
      from: camp,
      to: stage,
      is_one_way: true,
    }))

    expect admin.send(Server.festival.overview()).crews[0].plan == :cut_off(:no_way_out)

    _ = admin.send(Server.gates.add(GateDetails {
      name: "Out",
      from: stage,
      to: camp,
      is_one_way: true,
    }))

    band = copy admin.send(Server.festival.overview()).crews[0]
    expect band.wristband == [camp, stage] and band.score == 9
  })
}
