"""Starts the built server on an empty folder, and calls its exports."""
import contextlib
import http.client
import json
import os
import re
import socket
import subprocess
import tempfile
import time
import uuid
from pathlib import Path

LOGIN = {"email": "foreman@example.com", "password": "a-password"}
cookies = {}


def call(export, **arguments):
    connection = http.client.HTTPConnection("127.0.0.1", int(os.environ["PORT"]), timeout=30)
    headers = {
        "content-type": "application/json",
        "idempotency-key": str(uuid.uuid4()),
        "cookie": "; ".join(f"{name}={value}" for name, value in cookies.items()),
    }
    connection.request("POST", f"/_calls/{export}", json.dumps(arguments), headers)
    reply = connection.getresponse()
    body = reply.read()
    connection.close()
    assert reply.status == 200, (export, reply.status, body)
    for cookie in reply.headers.get_all("set-cookie", []):
        name, value = cookie.split(";")[0].split("=", 1)
        cookies[name] = value
    return json.loads(body)


def spoil(part_id, times_recut=0, note=""):
    return call("reports/add", piece={"part_id": part_id, "times_recut": times_recut}, cause="chipped", note=note)


def mark_for(entry):
    """Marks an entry as it's shown, with all of its later reports."""
    cuts = [{"size": part["size"], "stock": entry["stock"]} for part in entry["parts"]]
    return {"number": entry["number"], "shown": list(range(1, len(entry["reports"]))), "cuts": cuts}


def become_sawyer(log):
    login = LOGIN | {"email": "sam@example.com"}
    call("people/invite", name="Sam", email=login["email"], role="sawyer")
    for _ in range(300):
        if link := re.search(r"/reset#([\w.-]+)", Path(log.name).read_text()):
            call("reset/set_password", code=link[1], password=login["password"])
            return call("account/sign_in", **login)
        time.sleep(0.1)
    raise TimeoutError("the invitation wasn't printed")


def wait_until_serving(server):
    for _ in range(300):
        assert server.poll() is None, "the server stopped"
        with socket.socket() as probe:
            if probe.connect_ex(("127.0.0.1", int(os.environ["PORT"]))) == 0:
                return
        time.sleep(0.1)
    raise TimeoutError("the server didn't start")


@contextlib.contextmanager
def serving():
    """Signs the foreman in, and gives the file that the server prints to."""
    with tempfile.TemporaryDirectory() as data, tempfile.NamedTemporaryFile() as log:
        settings = {"DATA": data, "ADMIN_EMAIL": LOGIN["email"], "ADMIN_PASSWORD": LOGIN["password"]}
        server = subprocess.Popen(
            [os.environ["PROGRAM"]], env=os.environ | settings | {"SMTP": "log"}, stdout=log, stderr=log
        )
        try:
            wait_until_serving(server)
            call("account/sign_in", **LOGIN)
            yield log
        finally:
            server.terminate()
            server.wait()
