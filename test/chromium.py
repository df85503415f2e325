"""What the scripts share: the built page, open in a real Chromium."""
import contextlib, fcntl, functools, http.server, itertools, json, os, shutil, subprocess, sys
import tempfile, threading, time


class Files(http.server.SimpleHTTPRequestHandler):
    def log_message(self, *_):
        pass


class Tab:
    """One tab of a Chromium, which takes commands on descriptor 3 and answers on 4."""

    def __init__(self, chromium, profile, address, flags):
        self.address = address
        (commands, self.commands), (self.answers, answers) = os.pipe(), os.pipe()
        ends = [fcntl.fcntl(end, fcntl.F_DUPFD, 10) for end in (commands, answers)]
        self.process = subprocess.Popen(
            [chromium, "--headless", "--no-sandbox", "--remote-debugging-pipe", *flags,
             "--autoplay-policy=document-user-activation-required", f"--user-data-dir={profile}"],
            preexec_fn=lambda: (os.dup2(ends[0], 3), os.dup2(ends[1], 4)),
            close_fds=False, stdout=subprocess.DEVNULL, stderr=subprocess.DEVNULL)
        for end in (commands, answers, *ends):
            os.close(end)
        self.unread, self.ids, self.session = b"", itertools.count(1), {}
        target = self.call("Target.createTarget", url="about:blank")
        self.session = self.call("Target.attachToTarget", flatten=True, **target)

    def call(self, method, **params):
        command = {"id": next(self.ids), "method": method, "params": params, **self.session}
        os.write(self.commands, json.dumps(command).encode() + b"\0")
        while True:
            while b"\0" not in self.unread:
                self.unread += os.read(self.answers, 65536) or sys.exit("Chromium has gone")
            text, self.unread = self.unread.split(b"\0", 1)
            if (answer := json.loads(text)).get("id") == command["id"]:
                return answer["result"]

    def value(self, code):
        return self.call("Runtime.evaluate", expression=code, returnByValue=True)["result"]["value"]

    def wait_for(self, words):
        deadline = time.monotonic() + 60
        while words not in self.value("document.body?.innerText ?? ''"):
            assert time.monotonic() < deadline, f"the page never said {words!r}"
            time.sleep(0.1)

    def visit(self, script):
        """Opens the page, with a script that runs before the page's own."""
        self.call("Page.addScriptToEvaluateOnNewDocument", source=script)
        self.call("Page.navigate", url=self.address)


@contextlib.contextmanager
def new_browser(flags=()):
    chromium = os.environ.get("CHROME_PATH") or shutil.which("chromium")
    site = http.server.ThreadingHTTPServer(
        ("127.0.0.1", 0), functools.partial(Files, directory=os.environ["SITE"]))
    threading.Thread(target=site.serve_forever, daemon=True).start()
    with tempfile.TemporaryDirectory(ignore_cleanup_errors=True) as profile:
        tab = Tab(chromium, profile, f"http://127.0.0.1:{site.server_port}/", flags)
        try:
            tab.call("Page.enable")
            tab.call("Emulation.setDeviceMetricsOverride",
                     width=1280, height=900, deviceScaleFactor=0.5, mobile=False)
            yield tab
        finally:
            tab.process.terminate()
            tab.process.wait()
