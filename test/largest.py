#!/usr/bin/env python3
# Fills the built server to its limits, and checks that closing a gate and each query are still quick.
import http.cookiejar, json, os, pathlib, random, re, subprocess, time, urllib.error, urllib.request

URL = os.environ["URL"]
ADMIN = {"email": "admin@example.com", "password": "a-long-password"}
browser = urllib.request.build_opener(urllib.request.HTTPCookieProcessor(http.cookiejar.CookieJar()))


def call(name, /, **arguments):
    headers = {"content-type": "application/json", "origin": URL}
    request = urllib.request.Request(f"{URL}/_calls/{name}", json.dumps(arguments).encode(), headers)
    return json.loads(browser.open(request, timeout=30).read() or "null")


def timed(name, /, **arguments):
    began = time.monotonic()
    result = call(name, **arguments)
    seconds = time.monotonic() - began
    print(f"{name}: {seconds:.3f} s")
    assert seconds < 5, f"{name} is too slow"
    return result


# The quickest of three, since a busy machine can hold up any one call.
def cost(name, /, **arguments):
    def once():
        began = time.monotonic()
        timed(name, **arguments)
        return time.monotonic() - began

    return min(once() for _ in range(3))


def expect_full(name, details):
    try:
        call(name, details=details)
    except urllib.error.HTTPError as refusal:
        assert "A festival can have up to" in refusal.read().decode()
    else:
        raise AssertionError(f"{name} went past its limit")


def wait_for_server():
    for _ in range(300):
        try:
            return browser.open(f"{URL}/healthz", timeout=5)
        except OSError:
            time.sleep(0.1)
    raise AssertionError("the server didn't start")


# A layout gives the nth gate's two zones, and the nth crew's start and job, as numbers below 60.
# Here gates only join near neighbors, which makes the routes long.
def ring(n):
    return (n % 60, (n + 1 + n // 60) % 60), (n % 60, (n + 30) % 60)


# Every crew crosses every zone, and there's a way round each gate.
def corridor(n):
    return (n % 59, n % 59 + 1), (0, 59)


# Nearly every gate is one that no crew can do without.
def single_file(n):
    return (min(n, 58), min(n, 58) + 1), (0, 59)


def fill(layout, share_one_way):
    rng = random.Random(1)
    zone = lambda n: {"name": f"Zone {n}", "score": rng.randint(0, 10)}
    zones = [call("zones/add", details=zone(n)) for n in range(60)]

    def gate(n):
        (near, far), _ = layout(n)
        is_one_way = rng.random() < share_one_way
        return {"name": f"Gate {n}", "from": zones[near], "to": zones[far], "is_one_way": is_one_way}

    def crew(n):
        _, (start, work) = layout(n)
        return {"name": f"Crew {n}", "start": zones[start], "jobs": [zones[work]]}

    for n in range(200):
        call("gates/add", details=gate(n))
    for n in range(200):
        call("crews/add", details=crew(n))

    expect_full("zones/add", zone(60))
    expect_full("gates/add", gate(200))
    expect_full("crews/add", crew(200))


def hand_out_all(site):
    as_read = {zone["id"]: zone["name_as_read"] for zone in site["zones"]}
    for crew in site["crews"]:
        if crew["wristband"]:
            seen = [{"id": id, "name_as_read": as_read[id]} for id in crew["wristband"]]
            call("crews/hand_out", id=crew["id"], seen=seen)


# The list to take back has no limit. Each of these moves leaves one more wristband on it.
def move_about(site, moves):
    admin = call("people/list")[0]["id"]
    wearing = [crew["id"] for crew in site["crews"] if crew["wristband"]]
    for n in range(moves + 1):
        call("people/join_crew", id=admin, crew_id=wearing[n % len(wearing)])
    assert call("take_backs/count") == moves


def every_query():
    for file in sorted((pathlib.Path(__file__).parent.parent / "src").glob("*.stet")):
        for name in re.findall(r"^export query (\w+)", file.read_text(), re.MULTILINE):
            yield f"{file.stem}/{name}"


def try_out(layout, share_one_way):
    print(layout.__name__)
    fill(layout, share_one_way)
    site = call("festival/overview")
    hand_out_all(site)
    move_about(site, 1000)
    crew, spare = site["crews"][0], site["gates"][-1]
    details = {part: spare[part] for part in ["name", "from", "to", "is_one_way"]}
    arguments = {
        "advice/remedies": {"crew_id": crew["id"], "work": crew["jobs"][0]["work"]},
        "better_order/offer": {"crew_id": crew["id"]},
        "closures/forecast": {"barrier": {"gate": spare["id"]}},
        "gates/forecast": {"id": spare["id"], "details": details},
        "take_backs/strays": {"zone_id": site["zones"][-1]["id"]},
        "zones/swaps_if_renamed": {"id": crew["wristband"][0], "name": "Main Field"},
    }

    # An open screen runs its queries again after every save. So none may cost much more than a save
    # does, which is to plan every crew.
    costs = {name: cost(name, **arguments.get(name, {})) for name in every_query()}
    too_slow = [name for name in costs if costs[name] > 3 * costs["closures/forecast"]]
    assert not too_slow, f"far slower than planning every crew: {too_slow}"

    in_use = crew["jobs"][0]["plan"]["routed"]["way_in"][0]["gate"]
    forecast = timed("closures/forecast", barrier={"gate": in_use})
    assert forecast["effects"]
    assert timed("closures/switch", seen=forecast["decision"]) == forecast["effects"]
    timed("take_backs/mark", seen=call("take_backs/list")[-1])
    timed("crews/delete", id=crew["id"], seen=crew["details"])
    call("festival/clear", seen=call("activity/newest")["entries"][0]["id"])


settings = {**os.environ, "ADMIN_EMAIL": ADMIN["email"], "ADMIN_PASSWORD": ADMIN["password"]}
server = subprocess.Popen([os.environ["PROGRAM"]], env=settings, stderr=subprocess.DEVNULL)
try:
    wait_for_server()
    call("account/sign_in", **ADMIN)
    try_out(ring, share_one_way=0.5)
    try_out(single_file, share_one_way=0)
    try_out(corridor, share_one_way=0)
finally:
    server.terminate()
    server.wait()
