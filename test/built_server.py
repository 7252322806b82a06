# What the scripts share: starting the built server, and calling it as a page would.
import contextlib, http.cookiejar, json, os, pathlib, subprocess, time, urllib.error, urllib.request, zipfile

URL = os.environ["URL"]
PASSWORD = "a-long-password"


# Unpacks the zip that's named after a script, into the empty folder that the script starts in.
def unpack_data_of(script, into):
    zipfile.ZipFile(pathlib.Path(script).with_suffix(".zip")).extractall(into)


@contextlib.contextmanager
def running_server(**settings):
    server = subprocess.Popen([os.environ["PROGRAM"]], env={**os.environ, **settings}, stderr=subprocess.DEVNULL)
    try:
        wait_for_server()
        yield
    finally:
        server.terminate()
        server.wait()


def wait_for_server():
    for _ in range(300):
        try:
            return urllib.request.urlopen(f"{URL}/healthz", timeout=5)
        except OSError:
            time.sleep(0.1)
    raise AssertionError("the server didn't start")


# Returns a function that makes calls as this person, such as call("festival/overview").
def signed_in(person):
    browser = urllib.request.build_opener(urllib.request.HTTPCookieProcessor(http.cookiejar.CookieJar()))

    def call(name, /, **arguments):
        headers = {"content-type": "application/json", "origin": URL}
        request = urllib.request.Request(f"{URL}/_calls/{name}", json.dumps(arguments).encode(), headers)
        return json.loads(browser.open(request, timeout=30).read() or "null")

    call("account/sign_in", email=f"{person}@example.com", password=PASSWORD)
    return call


# Makes a call that has to be refused, and returns what the server said.
def refusal_of(call, name, /, **arguments):
    try:
        call(name, **arguments)
    except urllib.error.HTTPError as refusal:
        return refusal.read().decode()
    raise AssertionError(f"{name} wasn't refused")


def gate_details(gate):
    return {part: gate[part] for part in ["name", "from", "to", "is_one_way"]}
