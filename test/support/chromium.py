"""Drives Chromium over its debugging pipe, for what a scene can't see, such as a printout's pages."""
import base64
import contextlib
import itertools
import json
import os
import shutil
import subprocess
import tempfile
import time

from .server import cookies


class Tab:
    def __init__(self, process):
        self.process, self.ids, self.unread, self.session = process, itertools.count(1), b"", {}
        target = self.send("Target.createTarget", url="about:blank")
        self.session = self.send("Target.attachToTarget", flatten=True, **target)

    def send(self, method, **params):
        id = next(self.ids)
        request = {"id": id, "method": method, "params": params} | self.session
        self.process.stdin.write(json.dumps(request).encode() + b"\0")
        self.process.stdin.flush()
        while True:
            while b"\0" not in self.unread:
                more = self.process.stdout.read1()
                assert more, "Chromium stopped"
                self.unread += more
            message, self.unread = self.unread.split(b"\0", 1)
            reply = json.loads(message)
            if reply.get("id") == id:
                assert "error" not in reply, (method, reply)
                return reply["result"]

    def evaluate(self, script):
        reply = self.send("Runtime.evaluate", expression=script, returnByValue=True, awaitPromise=True)
        assert "exceptionDetails" not in reply, reply
        return reply["result"].get("value")

    def visit(self, path):
        """Opens a screen as whoever last signed in."""
        for name, value in cookies.items():
            self.send("Network.setCookie", name=name, value=value, url=os.environ["URL"], secure=True)
        self.send("Page.navigate", url=os.environ["URL"] + path)
        for _ in range(600):
            if self.evaluate("document.readyState == 'complete' && !!document.querySelector('.shell h1')"):
                return
            time.sleep(0.05)
        raise TimeoutError(f"{path} didn't open")

    def print(self, width, height):
        """The paper's size is in inches."""
        return base64.b64decode(self.send("Page.printToPDF", paperWidth=width, paperHeight=height)["data"])


@contextlib.contextmanager
def open_tab():
    names = [os.environ.get("CHROME_PATH", ""), "chromium", "chromium-browser", "google-chrome"]
    program = next(filter(None, map(shutil.which, names)), None)
    assert program, "Chromium isn't on the PATH"
    with tempfile.TemporaryDirectory(ignore_cleanup_errors=True) as profile:
        flags = ["--headless", "--remote-debugging-pipe", "--disable-dev-shm-usage", f"--user-data-dir={profile}"]
        if os.geteuid() == 0:
            flags.append("--no-sandbox")  # It won't start as root otherwise.

        # Chromium takes its requests on descriptor 3, and answers on 4.
        command = ["sh", "-c", 'exec "$@" 3<&0 4>&1 </dev/null >/dev/null 2>&1', "sh", program, *flags]
        with subprocess.Popen(command, stdin=subprocess.PIPE, stdout=subprocess.PIPE) as process:
            try:
                yield Tab(process)
            finally:
                process.terminate()
