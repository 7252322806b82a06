#!/usr/bin/env python3
# Starts the built server on data that was saved before there was a list to take back. That build
# loaded the sample, handed out all seven wristbands, and closed the Stage Door.
import http.cookiejar, json, os, pathlib, subprocess, time, urllib.request, zipfile

URL = os.environ["URL"]
browser = urllib.request.build_opener(urllib.request.HTTPCookieProcessor(http.cookiejar.CookieJar()))


def call(name, **arguments):
    headers = {"content-type": "application/json", "origin": URL}
    request = urllib.request.Request(f"{URL}/_calls/{name}", json.dumps(arguments).encode(), headers)
    return json.loads(browser.open(request, timeout=30).read() or "null")


def wait_for_server():
    for _ in range(300):
        try:
            return browser.open(f"{URL}/healthz", timeout=5)
        except OSError:
            time.sleep(0.1)
    raise AssertionError("the server didn't start")


zipfile.ZipFile(pathlib.Path(__file__).with_name("data_before_take_backs.zip")).extractall("data")
server = subprocess.Popen([os.environ["PROGRAM"]], stderr=subprocess.DEVNULL)
try:
    wait_for_server()
    call("account/sign_in", email="admin@example.com", password="a-long-password")

    [entry] = call("take_backs/list")
    assert (entry["wearer"], entry["reason"]) == ("Stagehands", "cut_off")
    zones = [zone["name"] for zone in entry["zones"]]
    assert zones == ["Loading Dock", "Crew Camp", "Production Yard", "Backstage", "Main Stage"]

    bands = {crew["details"]["name"]: crew["band"] for crew in call("festival/overview")["crews"]}
    assert (bands.pop("Stagehands"), bands.pop("Fireworks")) == ("to_take_back", "not_handed_out")
    assert list(bands.values()) == ["current"] * 6

    call("take_backs/mark", seen=entry)
    assert call("take_backs/list") == []
finally:
    server.terminate()
    server.wait()
