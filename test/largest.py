#!/usr/bin/env python3
# Fills the built server to its limits, and checks that closing a gate is still quick.
import http.cookiejar, json, os, random, subprocess, time, urllib.error, urllib.request

URL = os.environ["URL"]
ADMIN = {"email": "admin@example.com", "password": "a-long-password"}
browser = urllib.request.build_opener(urllib.request.HTTPCookieProcessor(http.cookiejar.CookieJar()))


def call(name, **arguments):
    headers = {"content-type": "application/json", "origin": URL}
    request = urllib.request.Request(f"{URL}/_calls/{name}", json.dumps(arguments).encode(), headers)
    return json.loads(browser.open(request, timeout=30).read() or "null")


def timed(name, **arguments):
    began = time.monotonic()
    result = call(name, **arguments)
    seconds = time.monotonic() - began
    print(f"{name}: {seconds:.3f} s")
    assert seconds < 5, f"{name} is too slow"
    return result


def expect_full(name, details):
    try:
        call(name, details=details)
    except urllib.error.HTTPError as refusal:
        assert "A festival can have up to" in refusal.read().decode()
    else:
        raise AssertionError(f"{name} went past its limit")


def wait_for_server():
    for _ in range(300):
        try:
            return browser.open(f"{URL}/healthz", timeout=5)
        except OSError:
            time.sleep(0.1)
    raise AssertionError("the server didn't start")


def fill():
    rng = random.Random(1)
    zone = lambda n: {"name": f"Zone {n}", "score": rng.randint(0, 10)}
    zones = [call("zones/add", details=zone(n)) for n in range(60)]

    # Gates only join near neighbors on a ring, which makes the routes long.
    def gate(n):
        ends = zones[n % 60], zones[(n + 1 + n // 60) % 60]
        return {"name": f"Gate {n}", "from": ends[0], "to": ends[1], "is_one_way": rng.random() < 0.5}

    crew = lambda n: {"name": f"Crew {n}", "start": zones[n % 60], "work": zones[(n + 30) % 60]}
    for n in range(200):
        call("gates/add", details=gate(n))
    for n in range(200):
        call("crews/add", details=crew(n))

    expect_full("zones/add", zone(60))
    expect_full("gates/add", gate(200))
    expect_full("crews/add", crew(200))


settings = {**os.environ, "ADMIN_EMAIL": ADMIN["email"], "ADMIN_PASSWORD": ADMIN["password"]}
server = subprocess.Popen([os.environ["PROGRAM"]], env=settings, stderr=subprocess.DEVNULL)
try:
    wait_for_server()
    call("account/sign_in", **ADMIN)
    fill()
    in_use = timed("festival/overview")["crews"][0]["plan"]["routed"]["way_in"][0]["gate"]
    timed("advice/lifelines")
    forecast = timed("closures/forecast", barrier={"gate": in_use})
    assert forecast["effects"]
    assert timed("closures/switch", seen=forecast["decision"]) == forecast["effects"]
finally:
    server.terminate()
    server.wait()
