"""Runs the built site in Chromium, for what a page test can't do to a browser."""
import functools
import http.server
import json
import os
import signal
import subprocess
import threading
import time


class Files(http.server.SimpleHTTPRequestHandler):
    def log_message(self, *_):
        pass


def serve_site():
    """Returns the site's address. It's served until the script ends."""
    files = functools.partial(Files, directory=os.environ["SITE"])
    server = http.server.ThreadingHTTPServer(("127.0.0.1", 0), files)
    threading.Thread(target=server.serve_forever, daemon=True).start()
    return f"http://127.0.0.1:{server.server_port}/"


class Browser:
    """One tab. At the end of a `with`, the browser is killed, and has no time to save anything."""

    def __init__(self, profile):
        command = [os.environ.get("CHROME_PATH", "chromium"), "--headless"]
        command += ["--remote-debugging-pipe", f"--user-data-dir={profile}"]
        if os.environ.get("STET_NO_BROWSER_SANDBOX") == "1":
            command.append("--no-sandbox")

        # Chromium takes commands on file 3, and answers on file 4.
        self.process = subprocess.Popen(
            ["sh", "-c", 'exec "$@" 3<&0 4>&1 </dev/null >/dev/null 2>&1', "sh", *command],
            stdin=subprocess.PIPE,
            stdout=subprocess.PIPE,
            start_new_session=True,
        )
        self.calls, self.unread, self.session = 0, b"", {}

    def __enter__(self):
        tab = self.call("Target.createTarget", url="about:blank")["targetId"]
        self.session = self.call("Target.attachToTarget", targetId=tab, flatten=True)
        self.call("Page.enable")
        return self

    def __exit__(self, *_):
        if self.process.poll() is None:
            os.killpg(self.process.pid, signal.SIGKILL)
        self.process.communicate()

    def quit(self):
        """Closes the browser as a person would, so that it saves everything."""
        self.session = {}
        self.call("Browser.close")
        self.process.wait(60)

    def call(self, method, **params):
        self.calls += 1
        message = {"id": self.calls, "method": method, "params": params, **self.session}
        self.process.stdin.write(json.dumps(message).encode() + b"\0")
        self.process.stdin.flush()
        while True:
            while b"\0" not in self.unread:
                more = self.process.stdout.read1()
                assert more, "Chromium has stopped"
                self.unread += more
            line, self.unread = self.unread.split(b"\0", 1)
            reply = json.loads(line)
            if reply.get("id") == self.calls:
                assert "error" not in reply, reply
                return reply["result"]

    def run(self, script):
        reply = self.call("Runtime.evaluate", expression=script, returnByValue=True, awaitPromise=True)
        assert "exceptionDetails" not in reply, reply
        return reply["result"].get("value")

    def wait_until(self, condition):
        deadline = time.monotonic() + 60
        while not self.run(f"Boolean({condition})"):
            assert time.monotonic() < deadline, f"this never came true: {condition}"
            time.sleep(0.05)

    def visit(self, address):
        self.call("Page.navigate", url=address)
        self.wait_until("document.querySelector('.app')")

    def texts(self, selector):
        return self.run(f"[...document.querySelectorAll({selector!r})].map(it => it.textContent)")
