"""Helpers for the scripts here, whose first argument is the built server."""
import contextlib, http.client, json, os, subprocess, sys, tempfile, time

PROGRAM = os.path.abspath(sys.argv[1])
PORT = os.environ.get("PORT", "8097")
LOGIN = {"name": "olga", "password": "a long password"}


class Client:
    def __init__(self):
        self.headers = {"content-type": "application/json"}
        self.headers["authorization"] = "Bearer " + self.call("POST", "/login", LOGIN)["token"]

    def send(self, method, path, body=None, **headers):
        connection = http.client.HTTPConnection("127.0.0.1", int(PORT), timeout=600)
        connection.request(method, path, body, self.headers | headers)
        reply = connection.getresponse()
        assert reply.status < 300, (method, path, reply.status, reply.read())
        return reply

    def call(self, method, path, body=None):
        text = self.send(method, path, body and json.dumps(body)).read()
        return json.loads(text) if text else None

    def wait_for_migration(self):
        deadline = time.time() + 600
        while self.call("GET", "/status")["disk"]["used"] > 0:
            assert time.time() < deadline, "the files weren't migrated"
            time.sleep(0.2)


@contextlib.contextmanager
def server(**settings):
    env = dict(os.environ, PORT=PORT, IDLE_AFTER="1s") | settings
    env.update(OPERATOR_NAME=LOGIN["name"], OPERATOR_PASSWORD=LOGIN["password"])
    with tempfile.TemporaryDirectory() as folder:
        process = subprocess.Popen(
            [PROGRAM], cwd=folder, env=env, stdout=subprocess.PIPE, stderr=subprocess.DEVNULL)
        try:
            process.stdout.readline()
            yield Client()
        finally:
            process.terminate()
            process.wait()


@contextlib.contextmanager
def timed(what):
    began = time.time()
    yield
    print(f"{time.time() - began:7.2f} s  {what}", flush=True)
