#!/usr/bin/env python3
# Starts the built server on data that was saved while each crew had one job. That build loaded the
# sample, handed out all seven wristbands and closed the Stage Door. as_shown.json is what it then sent.
import json, pathlib
from built_server import running_server, signed_in, unpack_data_of

unpack_data_of(__file__, into=".")  # It has the folder data/ and as_shown.json.
before = json.loads(pathlib.Path("as_shown.json").read_text())
with running_server():
    call = signed_in("admin")

    site = call("festival/overview")
    for was in before["crews"]:
        work = was["details"].pop("work")
        was["details"]["jobs"] = [work]
        was["jobs"] = [{"work": work, "plan": was.pop("plan")}]
    assert site["crews"] == before["crews"]
    assert [crew["band"] for crew in site["crews"]].count("current") == 6
    assert [entry["wearer"] for entry in call("take_backs/list")] == ["Stagehands"]

    assert len(before["activity"]) == 9
    for entry in before["activity"]:
        for effect in entry["effects"]:
            effect.update(job_count=1, lost=[], regained=[], rerouted=[])
    assert call("activity/newest")["entries"] == before["activity"]

    # The upgraded crews can be planned and saved again.
    [door] = [gate["id"] for gate in site["gates"] if gate["name"] == "Stage Door"]
    call("closures/switch", seen=call("closures/forecast", barrier={"gate": door})["decision"])
    assert [crew["band"] for crew in call("festival/overview")["crews"]].count("current") == 7
