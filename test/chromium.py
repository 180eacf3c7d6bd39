"""Drives the built site in a real Chromium, for what a page test can't set up."""
import contextlib
import functools
import http.server
import json
import os
import shutil
import signal
import subprocess
import sys
import tempfile
import threading
import time


class QuietHandler(http.server.SimpleHTTPRequestHandler):
    def log_message(self, *_):
        pass


class Browser:
    """Speaks the DevTools protocol, which Chromium reads from file 3 and answers on file 4."""

    def __init__(self, process, site):
        self.process, self.site, self.last_id, self.unread = process, site, 0, b""

    def call(self, method, session=None, **params):
        self.last_id += 1
        message = {"id": self.last_id, "method": method, "params": params}
        if session:
            message["sessionId"] = session
        self.process.stdin.write(json.dumps(message).encode() + b"\0")
        self.process.stdin.flush()
        while True:
            while b"\0" not in self.unread:
                more = self.process.stdout.read1()
                assert more, "Chromium has stopped"
                self.unread += more
            text, self.unread = self.unread.split(b"\0", 1)
            reply = json.loads(text)
            if reply.get("id") == self.last_id:
                assert "error" not in reply, reply
                return reply["result"]

    def open(self, *addresses, gap=0):
        """Opens a tab for each address, `gap` seconds apart, and then waits for them all."""
        targets = []
        for address in addresses:
            targets.append(self.call("Target.createTarget", url=self.site + address)["targetId"])
            time.sleep(gap)
        return [Tab(self, target) for target in targets]


class Tab:
    def __init__(self, browser, target):
        self.browser = browser
        self.session = browser.call("Target.attachToTarget", targetId=target, flatten=True)["sessionId"]
        self.wait_for("document.querySelector('#fly')")

    def call(self, method, **params):
        return self.browser.call(method, self.session, **params)

    def run(self, script):
        reply = self.call("Runtime.evaluate", expression=script, returnByValue=True, awaitPromise=True)
        assert "exceptionDetails" not in reply, reply
        return reply["result"].get("value")

    def wait_for(self, condition):
        for _ in range(300):
            if self.run(f"Boolean({condition})"):
                return
            time.sleep(0.1)
        raise AssertionError(f"this never came true: {condition}")

    def visit(self, address):
        self.run("window.isOld = true")
        self.call("Page.navigate", url=self.browser.site + address)
        self.wait_for("!window.isOld && document.querySelector('#fly')")

    def click(self, selector):
        element = f"document.querySelector({json.dumps(selector)})"
        self.wait_for(element)
        self.run(f"{element}.click()")

    def texts(self, selector):
        return self.run(f"[...document.querySelectorAll({json.dumps(selector)})].map(it => it.textContent)")

    def pixels(self, element, margin=0):
        """The colors on the screen, row by row, where a JavaScript expression's element is."""
        clip = self.run(f"""(() => {{
            document.getAnimations().forEach(it => it.finish());
            {element}.scrollIntoView({{ block: "nearest", behavior: "instant" }})
            const box = {element}.getBoundingClientRect()
            return {{
                x: Math.round(box.x + scrollX) - {margin}, width: Math.round(box.width) + 2 * {margin},
                y: Math.round(box.y + scrollY) - {margin}, height: Math.round(box.height) + 2 * {margin},
                scale: 1,
            }}
        }})()""")
        png = self.call("Page.captureScreenshot", clip=clip)["data"]
        values = self.run(f"""(async () => {{
            const picture = await createImageBitmap(new Blob([Uint8Array.from(atob("{png}"), it => it.charCodeAt())]))
            const pen = new OffscreenCanvas(picture.width, picture.height).getContext("2d")
            pen.drawImage(picture, 0, 0)
            return [...pen.getImageData(0, 0, picture.width, picture.height).data]
        }})()""")
        return [tuple(values[at:at + 3]) for at in range(0, len(values), 4)]


@contextlib.contextmanager
def new_browser():
    names = [os.environ.get("CHROME"), os.environ.get("CHROME_PATH"), "chromium", "google-chrome"]
    program = next(filter(None, map(shutil.which, filter(None, names))), None)
    if not program:
        with open(os.environ["SKIP_FILE"], "w") as reason:
            reason.write("This needs Chromium.")
        sys.exit(0)

    signal.signal(signal.SIGALRM, lambda *_: sys.exit("Chromium took too long."))
    signal.alarm(240)
    handler = functools.partial(QuietHandler, directory=os.environ["SITE"])
    with http.server.ThreadingHTTPServer(("127.0.0.1", 0), handler) as server, \
            tempfile.TemporaryDirectory(ignore_cleanup_errors=True) as profile:
        threading.Thread(target=server.serve_forever, daemon=True).start()
        flags = ["--headless", "--remote-debugging-pipe", "--window-size=1280,1400", f"--user-data-dir={profile}"]
        if os.geteuid() == 0:
            flags.append("--no-sandbox")  # Chromium has no sandbox for root, and won't start without this.
        process = subprocess.Popen(
            ["sh", "-c", 'exec "$@" 3<&0 4>&1 </dev/null >/dev/null 2>&1', "sh", program, *flags],
            stdin=subprocess.PIPE, stdout=subprocess.PIPE, start_new_session=True)
        try:
            yield Browser(process, f"http://127.0.0.1:{server.server_port}/")
        finally:
            os.killpg(process.pid, signal.SIGKILL)
            process.wait()
            server.shutdown()
