#!/usr/bin/env python3
# Starts the built server on data from before it knew who gave a role or who was in a deleted crew,
# and before it read Turkish capitals. That build loaded the sample and handed it out. Mo left the
# Stagehands, the Medics were deleted with Kit in them, and Eve, an admin, invited Ann as one. It
# also has a zone, a gate and a crew with each of NAMES.
from built_server import gate_details, refusal_of, running_server, signed_in, unpack_data_of

NAMES = ["Ana Giriş", "ANA GİRİŞ", "Tent", "Tent\u2800", "\u2800"]


def edit(was, **changes):
    return {"was": was, "now": {**was, **changes}}


def check_notices(admin):
    assert [entry["wearer"] for entry in admin("take_backs/list")] == ["mo", "Medics"]
    assert [signed_in(person)("wristbands/has_old_one") for person in ["mo", "kit"]] == [True, False]


def check_invitation(admin):
    [eve] = [person["id"] for person in admin("people/list") if person["name"] == "eve"]
    admin("people/set_disabled", id=eve, is_disabled=True)
    invited = [(person["name"], person["role"]) for person in admin("people/list") if person["is_invited"]]
    assert invited == [("ann", "admin")]


# Each can be edited under its own name, but not given that of its twin.
def check_names(admin):
    site = admin("festival/overview")
    zones, gates, crews = site["zones"][-5:], site["gates"][-5:], site["crews"][-5:]
    for name, zone, gate, crew in zip(NAMES, zones, gates, crews, strict=True):
        saved = admin("zones/update", id=zone["id"], change=edit({"name": name, "score": 1}, score=2))
        assert saved == {"name": name, "score": 2}

        change = edit(gate_details(gate), is_one_way=True)
        [effect] = admin("gates/forecast", id=gate["id"], details=change["now"])
        loss = {"crew_id": effect["crew_id"], "work": zone["id"], "cuts_crew_off": True}
        assert admin("gates/update", id=gate["id"], losses=[loss], change=change)["name"] == name

        saved = admin("crews/update", id=crew["id"], change=edit(crew["details"], jobs=[2]))
        assert (saved["name"], saved["jobs"]) == (name, [2])

    renaming = edit({"name": NAMES[1], "score": 2}, name=NAMES[0])
    assert "There's already a zone" in refusal_of(admin, "zones/update", id=zones[1]["id"], change=renaming)


unpack_data_of(__file__, into="data")
with running_server():
    admin = signed_in("admin")
    check_notices(admin)
    check_invitation(admin)
    check_names(admin)
