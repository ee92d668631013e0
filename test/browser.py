"""Serves the built site and drives Chromium over its pipe, for what a page test can't do."""
import fcntl, functools, http.server, json, os, shutil, signal, subprocess, sys, threading, time

names = [os.environ.get("CHROME_PATH"), os.environ.get("CHROME"), "chromium", "google-chrome"]
chromium = next((name for name in names if name and shutil.which(name)), None)
if not chromium:
    with open(os.environ["SKIP_FILE"], "w") as reason:
        reason.write("Chromium wasn't found.")
    sys.exit(0)


class Site(http.server.SimpleHTTPRequestHandler):
    def log_message(self, *_):
        pass


class Browser:
    """One tab on the page. Leaving its `with` block kills the browser, with no chance to save."""

    def __init__(self, profile, address):
        self.profile, self.address, self.calls, self.unread = profile, address, 0, b""

    def __enter__(self):
        (their_input, self.input), (self.output, their_output) = os.pipe(), os.pipe()

        def connect():
            ends = [fcntl.fcntl(end, fcntl.F_DUPFD, 10) for end in (their_input, their_output)]
            os.dup2(ends[0], 3)
            os.dup2(ends[1], 4)

        flags = ["--headless", "--no-sandbox", "--disable-gpu", "--remote-debugging-pipe"]
        self.process = subprocess.Popen(
            [chromium, *flags, f"--user-data-dir={self.profile}"],
            preexec_fn=connect, close_fds=False, start_new_session=True, stderr=subprocess.DEVNULL,
        )
        os.close(their_input)
        os.close(their_output)
        tab = self.call("Target.createTarget", {"url": self.address})["targetId"]
        self.session = self.call("Target.attachToTarget", {"targetId": tab, "flatten": True})
        return self

    def __exit__(self, *_):
        os.killpg(self.process.pid, signal.SIGKILL)
        self.process.wait()
        time.sleep(1)  # Its children have to let go of the profile too.

    def call(self, method, params, **session):
        self.calls += 1
        request = {"id": self.calls, "method": method, "params": params, **session}
        os.write(self.input, json.dumps(request).encode() + b"\0")
        while True:
            while b"\0" not in self.unread:
                self.unread += os.read(self.output, 1 << 16) or sys.exit("Chromium stopped.")
            text, self.unread = self.unread.split(b"\0", 1)
            if (reply := json.loads(text)).get("id") == self.calls:
                return reply.get("result", {})

    def run(self, code):
        params = {"expression": code, "awaitPromise": True, "returnByValue": True}
        reply = self.call("Runtime.evaluate", params, **self.session)
        return reply.get("result", {}).get("value")

    def text(self, selector):
        """Waits up to 20 seconds for an element, and returns its text or None."""
        for _ in range(200):
            if text := self.run(f"document.querySelector('{selector}')?.textContent"):
                return text
            time.sleep(0.1)

    def press(self, selector):
        self.text(selector) or sys.exit(f"Nothing matches {selector}.")
        self.run(f"document.querySelector('{selector}').click()")


site = functools.partial(Site, directory=os.environ["SITE"])
server = http.server.ThreadingHTTPServer(("127.0.0.1", 0), site)
threading.Thread(target=server.serve_forever, daemon=True).start()
address = f"http://127.0.0.1:{server.server_port}/"
