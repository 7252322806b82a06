#!/usr/bin/env python3
# Starts the built server on data that was saved while each crew had one job. That build loaded the
# sample, handed out all seven wristbands and closed the Stage Door. as_shown.json is what it then sent.
import http.cookiejar, json, os, pathlib, subprocess, time, urllib.request, zipfile

URL = os.environ["URL"]
browser = urllib.request.build_opener(urllib.request.HTTPCookieProcessor(http.cookiejar.CookieJar()))


def call(name, **arguments):
    headers = {"content-type": "application/json", "origin": URL}
    request = urllib.request.Request(f"{URL}/_calls/{name}", json.dumps(arguments).encode(), headers)
    return json.loads(browser.open(request, timeout=30).read() or "null")


def wait_for_server():
    for _ in range(300):
        try:
            return browser.open(f"{URL}/healthz", timeout=5)
        except OSError:
            time.sleep(0.1)
    raise AssertionError("the server didn't start")


zipfile.ZipFile(pathlib.Path(__file__).with_name("data_before_jobs.zip")).extractall()
before = json.loads(pathlib.Path("as_shown.json").read_text())
server = subprocess.Popen([os.environ["PROGRAM"]], stderr=subprocess.DEVNULL)
try:
    wait_for_server()
    call("account/sign_in", email="admin@example.com", password="a-long-password")

    site = call("festival/overview")
    for was in before["crews"]:
        work = was["details"].pop("work")
        was["details"]["jobs"] = [work]
        was["jobs"] = [{"work": work, "plan": was.pop("plan")}]
    assert site["crews"] == before["crews"]
    assert [crew["band"] for crew in site["crews"]].count("current") == 6
    assert [entry["wearer"] for entry in call("take_backs/list")] == ["Stagehands"]

    assert len(before["activity"]) == 9
    for entry in before["activity"]:
        for effect in entry["effects"]:
            effect.update(job_count=1, lost=[], regained=[], rerouted=[])
    assert call("activity/newest")["entries"] == before["activity"]

    # The upgraded crews can be planned and saved again.
    [door] = [gate["id"] for gate in site["gates"] if gate["name"] == "Stage Door"]
    call("closures/switch", seen=call("closures/forecast", barrier={"gate": door})["decision"])
    assert [crew["band"] for crew in call("festival/overview")["crews"]].count("current") == 7
finally:
    server.terminate()
    server.wait()
