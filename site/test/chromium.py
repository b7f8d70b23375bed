"""Serves the built site, and drives Chromium for the scripts beside this file."""
import functools, http.server, json, os, shutil, signal, subprocess, threading, time

# Where the page keeps its game, as JavaScript.
SAVE = "localStorage.choir"


class Files(http.server.SimpleHTTPRequestHandler):
    def log_message(self, *_):
        pass


server = http.server.ThreadingHTTPServer(
    ("127.0.0.1", 0), functools.partial(Files, directory=os.environ["SITE"])
)
threading.Thread(target=server.serve_forever, daemon=True).start()


class Browser:
    """Talks to Chromium's DevTools, which reads from descriptor 3 and writes to 4."""

    def __init__(self, profile):
        flags = ["--headless", "--mute-audio", "--remote-debugging-pipe"]
        flags += ["--disable-background-networking", f"--user-data-dir={profile}"]
        flags.append("--autoplay-policy=document-user-activation-required")  # As people have it.
        if os.geteuid() == 0:
            flags.append("--no-sandbox")  # Chromium has none for root.
        chromium = os.environ.get("CHROME_PATH") or shutil.which("chromium")
        self.process = subprocess.Popen(
            ["sh", "-c", 'exec "$@" 3<&0 4>&1 >/dev/null 2>&1', "sh", chromium, *flags],
            stdin=subprocess.PIPE,
            stdout=subprocess.PIPE,
            start_new_session=True,
        )
        self.target = None

    def visit(self, address, script=""):
        """Opens a new tab in place of the last. `script` runs before each page's own."""
        self.session = {}
        if self.target:
            self.call("Target.closeTarget", **self.target)
        self.target = self.call("Target.createTarget", url="about:blank")
        self.session = self.call("Target.attachToTarget", flatten=True, **self.target)
        self.call("Page.enable")
        size = {"width": 390, "height": 844, "deviceScaleFactor": 1, "mobile": True}
        self.call("Emulation.setDeviceMetricsOverride", **size)
        self.call("Page.addScriptToEvaluateOnNewDocument", source=script)
        self.call("Page.navigate", url=f"http://127.0.0.1:{server.server_port}{address}")

    def call(self, method, **params):
        request = {"id": 1, "method": method, "params": params, **self.session}
        self.process.stdin.write(json.dumps(request).encode() + b"\0")
        self.process.stdin.flush()
        while True:
            reply = json.loads(b"".join(iter(lambda: self.process.stdout.read(1) or b"\0", b"\0")))
            if "id" in reply:
                return reply.get("result", {})

    def run(self, code, **options):
        reply = self.call("Runtime.evaluate", expression=code, returnByValue=True, **options)
        return reply.get("result", {}).get("value")

    def wait_for(self, condition):
        deadline = time.monotonic() + 60
        while not self.run(f"Boolean({condition})"):
            assert time.monotonic() < deadline, f"never saw {condition}"
            time.sleep(0.05)

    def click(self, selector):
        self.wait_for(f"document.querySelector('{selector}')")
        self.run(f"document.querySelector('{selector}').click()", userGesture=True)

    def press(self, key):
        shift = 8 if key.isupper() else 0
        for kind in ["keyDown", "keyUp"]:
            self.call("Input.dispatchKeyEvent", type=kind, key=key, text=key, modifiers=shift)

    def kill(self):
        """Ends all of its processes at once, as a crash would."""
        os.killpg(self.process.pid, signal.SIGKILL)
        self.process.wait()

    def close(self):
        self.process.stdin.close()
        self.process.wait()
