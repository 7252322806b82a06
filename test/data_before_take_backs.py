#!/usr/bin/env python3
# Starts the built server on data that was saved before there was a list to take back. That build
# loaded the sample, handed out all seven wristbands, and closed the Stage Door.
from built_server import running_server, signed_in, unpack_data_of

unpack_data_of(__file__, into="data")
with running_server():
    call = signed_in("admin")

    [entry] = call("take_backs/list")
    assert (entry["wearer"], entry["reason"]) == ("Stagehands", "cut_off")
    zones = [zone["name"] for zone in entry["zones"]]
    assert zones == ["Loading Dock", "Crew Camp", "Production Yard", "Backstage", "Main Stage"]

    bands = {crew["details"]["name"]: crew["band"] for crew in call("festival/overview")["crews"]}
    assert (bands.pop("Stagehands"), bands.pop("Fireworks")) == ("to_take_back", "not_handed_out")
    assert list(bands.values()) == ["current"] * 6

    call("take_backs/mark", seen=entry)
    assert call("take_backs/list") == []
