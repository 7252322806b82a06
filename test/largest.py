#!/usr/bin/env python3
# Fills the built server to its limits, and checks that closing a gate and each query are still quick.
# It takes the layouts to try. largest_more.sh has the others, so that the two can run side by side.
# With --together, it times changes to several gates instead.
import pathlib, random, re, sys, time
from built_server import PASSWORD, gate_details, refusal_of, running_server, signed_in


def timed(name, /, **arguments):
    began = time.monotonic()
    result = call(name, **arguments)
    seconds = time.monotonic() - began
    print(f"{name}: {seconds:.3f} s")
    assert seconds < 5, f"{name} is too slow"
    return result


# The quickest of three, since a busy machine can hold up any one call.
def cost(name, /, **arguments):
    def once():
        began = time.monotonic()
        timed(name, **arguments)
        return time.monotonic() - began

    return min(once() for _ in range(3))


def expect_full(name, details):
    assert "A festival can have up to" in refusal_of(call, name, details=details)


# A layout gives the nth gate's two zones, and the nth crew's start and five jobs, as numbers below 60.
# Here gates only join near neighbors, which makes the routes long.
def ring(n):
    return (n % 60, (n + 1 + n // 60) % 60), (n % 60, [(n + far) % 60 for far in (30, 13, 47, 22, 38)])


# Every crew crosses every zone, and there's a way round each gate.
def corridor(n):
    return (n % 59, n % 59 + 1), (0, [59, 58, 57, 56, 55])


# Nearly every gate is one that no crew can do without.
def single_file(n):
    return (min(n, 58), min(n, 58) + 1), (0, [55, 56, 57, 58, 59])


# Gates join any two zones, so each search has many ways to try, and the order of the jobs matters.
def tangle(n):
    zones = random.Random(n).sample(range(60), 8)
    return (zones[0], zones[1]), (zones[2], zones[3:])


# Each comes with the share of its gates that are one-way.
LAYOUTS = {"ring": (ring, 0.5), "single_file": (single_file, 0), "corridor": (corridor, 0), "tangle": (tangle, 0.3)}


def fill(layout, share_one_way):
    rng = random.Random(1)
    zone = lambda n: {"name": f"Zone {n}", "score": rng.randint(0, 10)}
    zones = [call("zones/add", details=zone(n)) for n in range(60)]

    def gate(n):
        (near, far), _ = layout(n)
        is_one_way = rng.random() < share_one_way
        return {"name": f"Gate {n}", "from": zones[near], "to": zones[far], "is_one_way": is_one_way}

    def crew(n):
        _, (start, jobs) = layout(n)
        return {"name": f"Crew {n}", "start": zones[start], "jobs": [zones[work] for work in jobs]}

    for n in range(200):
        call("gates/add", details=gate(n))
    for n in range(200):
        call("crews/add", details=crew(n))

    expect_full("zones/add", zone(60))
    expect_full("gates/add", gate(200))
    expect_full("crews/add", crew(200))


def hand_out_all(site):
    as_read = {zone["id"]: zone["name_as_read"] for zone in site["zones"]}
    for crew in site["crews"]:
        if crew["wristband"]:
            seen = [{"id": id, "name_as_read": as_read[id]} for id in crew["wristband"]]
            call("crews/hand_out", id=crew["id"], seen=seen)


# The list to take back has no limit. Each of these moves leaves one more wristband on it.
def move_about(site, moves):
    admin = call("people/list")[0]["id"]
    wearing = [crew["id"] for crew in site["crews"] if crew["wristband"]]
    for n in range(moves + 1):
        call("people/join_crew", id=admin, crew_id=wearing[n % len(wearing)])
    assert call("take_backs/count") == moves


def every_query():
    for file in sorted((pathlib.Path(__file__).parent.parent / "src").glob("*.stet")):
        for name in re.findall(r"^export query (\w+)", file.read_text(), re.MULTILINE):
            yield f"{file.stem}/{name}"


def try_out(layout, share_one_way):
    print(layout.__name__)
    fill(layout, share_one_way)
    site = call("festival/overview")
    hand_out_all(site)
    move_about(site, 1000)
    crew, spare = site["crews"][0], site["gates"][-1]
    twenty = [gate["id"] for gate in site["gates"][4::10]]
    arguments = {
        "advice/remedies": {"crew_id": crew["id"], "work": crew["jobs"][0]["work"]},
        "better_order/offer": {"crew_id": crew["id"]},
        "closures/forecast": {"barrier": {"gate": spare["id"]}},
        "gates/forecast": {"id": spare["id"], "details": gate_details(spare)},
        "several_gates/forecast": {"ids": twenty, "is_closed": True},
        "take_backs/strays": {"zone_id": site["zones"][-1]["id"]},
        "zones/swaps_if_renamed": {"id": crew["wristband"][0], "name": "Main Field"},
    }

    # An open screen runs its queries again after every save. So none may cost much more than a save
    # does, which is to plan every crew.
    costs = {name: cost(name, **arguments.get(name, {})) for name in every_query()}
    too_slow = [name for name in costs if costs[name] > 3 * costs["closures/forecast"]]
    assert not too_slow, f"far slower than planning every crew: {too_slow}"

    in_use = crew["jobs"][0]["plan"]["routed"]["way_in"][0]["gate"]
    forecast = timed("closures/forecast", barrier={"gate": in_use})
    assert forecast["effects"]
    assert timed("closures/switch", seen=forecast["decision"]) == forecast["effects"]
    timed("closures/switch", seen=call("closures/forecast", barrier={"gate": in_use})["decision"])

    # With five jobs for every crew, a forecast or a switch has two seconds.
    switches = []
    for _ in range(3):
        seen = call("closures/forecast", barrier={"gate": spare["id"]})["decision"]
        began = time.monotonic()
        timed("closures/switch", seen=seen)
        switches.append(time.monotonic() - began)
    assert max(costs["closures/forecast"], costs["gates/forecast"], min(switches)) < 2

    for other in site["crews"][1:4]:
        if offer := timed("better_order/offer", crew_id=other["id"]):
            timed("better_order/accept", crew_id=other["id"], seen=offer)
    timed("take_backs/mark", seen=call("take_backs/list")[-1])
    timed("crews/delete", id=crew["id"], seen=crew["details"])


# Closes the gates together and opens them again, and returns how long those two changes took.
def there_and_back(ids):
    print(f"{len(ids)} together")
    seconds = 0
    for is_closed in [True, False]:
        ticked = [gate for gate in call("festival/overview")["settings"] if gate["id"] in ids]
        forecast = timed("several_gates/forecast", ids=ids, is_closed=is_closed)
        began = time.monotonic()
        effects = timed("several_gates/switch", ticked=ticked, is_closed=is_closed, losses=forecast["losses"])
        seconds += time.monotonic() - began
        assert effects == forecast["effects"]
    return seconds


def try_together(layout, share_one_way):
    print(layout.__name__)
    fill(layout, share_one_way)
    site = call("festival/overview")
    hand_out_all(site)
    ids = [gate["id"] for gate in site["gates"]]

    # Twenty take about as long as one. A busy machine can hold up either, so there are three tries.
    assert any(there_and_back(ids[4::10]) < 1.5 * there_and_back(ids[4:5]) for _ in range(3))
    there_and_back(ids)


with running_server(ADMIN_EMAIL="admin@example.com", ADMIN_PASSWORD=PASSWORD):
    call = signed_in("admin")  # The functions above all use this.
    trial = try_together if "--together" in sys.argv else try_out
    for name in [word for word in sys.argv[1:] if word != "--together"] or ["ring", "single_file"]:
        trial(*LAYOUTS[name])
        call("festival/clear", seen=call("activity/newest")["entries"][0]["id"])
