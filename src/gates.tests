import test_tabs { css }
import server/scenarios
import ./account { signed_in }
import ./main { play }
import ./zones { ZoneDetails }

test "an organizer adds a gate, which has to join two zones" with scenarios, test_tabs {
  play(() => {
    admin = signed_in("admin")
    for name in ["Camp", "Stage"] {
      _ = admin.send(Server.zones.add(ZoneDetails { name: Name(name), score: 1 }))
    }

    tab = admin.open_tab("/gates")
    tab.click("Add gate")
    tab.type("Name", "Ramp")
    tab.type("From", "Stage")
    tab.type("To", "Stage")
    tab.click("One-way")
    tab.click("Add")
    expect tab.is_visible("A gate has to join two different zones.")

    tab.type("To", "Camp")
    tab.click("Add")
    expect tab.texts(css("tbody td")) == ["Ramp", "Stage → Camp", "One-way", "Open"]

    to_nowhere = GateDetails { name: "Hatch", from: 1, to: 99, is_one_way: false }
    expect admin.send(Server.gates.add(to_nowhere)) fails e
      and e.message == "That zone has been deleted."
  })
}
