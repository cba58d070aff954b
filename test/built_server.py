# What the scripts share: running the built server, and calling its exports.
import contextlib, http.client, json, os, pathlib, subprocess, sys, time, uuid

PASSWORD = "a-password"
ADMIN = {"ADMIN_EMAIL": "admin@example.com", "ADMIN_PASSWORD": PASSWORD}


def expect(found, expected):
    if found != expected:
        raise AssertionError(f"found {found}, but expected {expected}")


# Unpacks the data that an earlier release saved.
def restore(archive):
    pathlib.Path("data").mkdir()
    saved = pathlib.Path(__file__).with_name(archive)
    subprocess.run(["tar", "-xzf", saved, "-C", "data", "--no-same-owner"], check=True)


# What the page sends of a sample, with a verdict or its undo.
def snapshot(sample):
    return {field: sample[field] for field in ["id", "revision", "day", "species", "warnings"]}


@contextlib.contextmanager
def running():
    server = subprocess.Popen([os.environ["PROGRAM"]], env=os.environ | ADMIN, stderr=subprocess.DEVNULL)
    try:
        yield
    finally:
        server.terminate()
        server.wait()


# Waits for the server to start, and returns a function that calls an export as this person.
def signed_in(person):
    connection = http.client.HTTPConnection("127.0.0.1", int(os.environ["PORT"]), timeout=60)
    headers = {"content-type": "application/json", "origin": os.environ["URL"]}

    def call(name, **arguments):
        key = {"idempotency-key": uuid.uuid4().hex}
        connection.request("POST", f"/_calls/{name}", json.dumps(arguments), headers | key)
        reply = connection.getresponse()
        body = reply.read()
        if reply.status >= 300:
            sys.exit(f"{name} got {reply.status}: {body[:200]}")
        if cookie := reply.getheader("set-cookie"):
            headers["cookie"] = cookie.split(";")[0]
        return json.loads(body) if body else None

    for _ in range(300):
        try:
            call("account/sign_in", email=f"{person}@example.com", password=PASSWORD)
            return call
        except ConnectionRefusedError:
            connection.close()
            time.sleep(0.1)
    sys.exit("the server didn't start")
