import test_tabs { css }
import server/scenarios
import ./account { signed_in }
import ./main { play }

test "an organizer adds zones, and is told what's wrong with a bad one" with scenarios, test_tabs {
  play(() => {
    tab = signed_in("admin").open_tab("/zones")
    expect tab.is_visible("There are no zones yet.")
    for (name, score) in [("Stage", "8"), ("Camp", "0"), ("stage ", "2")] {
      tab.click("Add zone")
      tab.type("Name", name)
      tab.type("Sensitivity score", score)
      tab.click("Add")
    }

    expect tab.is_visible("There's already a zone called Stage.")
    tab.click("Cancel")
    expect tab.texts(css("tbody td")) == ["Camp", "0", "Public", "0", "Stage", "8", "High", "0"]
  })
}
