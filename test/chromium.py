"""Opens the built site in Chromium, for what a page test can't do: swipe Back, decline to leave,
drag with the right button, or turn on a high-contrast theme."""
import contextlib
import functools
import http.server
import json
import os
import queue
import shutil
import subprocess
import tempfile
import threading
import time

# This is only reached when something has gone wrong, so it allows for a very busy machine.
PATIENCE_SECONDS = 240

FLAGS = [
    "--headless",
    "--no-sandbox",
    "--remote-debugging-pipe",
    "--enable-unsafe-webgpu",
    "--use-webgpu-adapter=swiftshader",
    "--use-angle=swiftshader",
    "--use-vulkan=swiftshader",
    "--enable-features=Vulkan,OverscrollHistoryNavigation",
    "--touch-events=enabled",
    "--pull-to-refresh=1",
]

# The GPU is in software, and these tests don't look at its picture.
SKIP_DRAWING = "if (self.GPU) GPURenderPassEncoder.prototype.draw = () => {}"


class Files(http.server.SimpleHTTPRequestHandler):
    def log_message(self, *_):
        pass


@contextlib.contextmanager
def open_tab():
    program = os.environ.get("CHROME_PATH") or os.environ.get("CHROME") or shutil.which("chromium")
    files = functools.partial(Files, directory=os.environ["SITE"])
    server = http.server.ThreadingHTTPServer(("127.0.0.1", 0), files)
    threading.Thread(target=server.serve_forever, daemon=True).start()
    with tempfile.TemporaryDirectory(ignore_cleanup_errors=True) as profile:
        # Chromium takes commands on descriptor 3, and answers on 4.
        browser = subprocess.Popen(
            ["sh", "-c", 'exec "$@" 3<&0 4>&1 >&2', "sh", program, f"--user-data-dir={profile}"]
            + FLAGS,
            stdin=subprocess.PIPE,
            stdout=subprocess.PIPE,
            stderr=subprocess.DEVNULL,
        )
        try:
            yield Tab(browser, f"http://127.0.0.1:{server.server_port}/")
        finally:
            browser.terminate()
            browser.wait()


class Tab:
    """`questions` counts the times that the browser has asked before leaving. It's always declined."""

    def __init__(self, browser, site):
        self.browser, self.site = browser, site
        self.messages, self.sent, self.session, self.questions = queue.Queue(), 0, {}, 0
        threading.Thread(target=self.listen, daemon=True).start()
        target = self.call("Target.createTarget", url="about:blank")
        self.session = self.call("Target.attachToTarget", flatten=True, **target)
        self.call("Page.enable")
        self.call("Page.addScriptToEvaluateOnNewDocument", source=SKIP_DRAWING)

    def listen(self):
        unread = b""
        while chunk := self.browser.stdout.read1():
            *whole, unread = (unread + chunk).split(b"\0")
            for message in whole:
                self.messages.put(json.loads(message))

    def send(self, method, **params):
        self.sent += 1
        command = {"id": self.sent, "method": method, "params": params, **self.session}
        self.browser.stdin.write(json.dumps(command).encode() + b"\0")
        self.browser.stdin.flush()
        return self.sent

    def call(self, method, **params):
        number = self.send(method, **params)
        while (message := self.messages.get(timeout=PATIENCE_SECONDS)).get("id") != number:
            if message.get("method") == "Page.javascriptDialogOpening":
                self.questions += 1
                self.send("Page.handleJavaScriptDialog", accept=False)
        assert "error" not in message, (method, message)
        return message["result"]

    def run(self, script):
        reply = self.call("Runtime.evaluate", expression=script, awaitPromise=True, returnByValue=True)
        assert "exceptionDetails" not in reply, (script, reply)
        return reply["result"].get("value")

    def wait_until(self, condition):
        deadline = time.monotonic() + PATIENCE_SECONDS
        while not self.run(f"!!({condition})"):
            assert time.monotonic() < deadline, f"it never came true: {condition}"
            time.sleep(0.05)

    def pass_frames(self, count):
        self.run(f"(async () => {{ for (let k = 0; k < {count}; k++) await new Promise(requestAnimationFrame) }})()")

    def resize(self, width, height, pixel_ratio=1):
        self.call(
            "Emulation.setDeviceMetricsOverride",
            width=width, height=height, deviceScaleFactor=pixel_ratio, mobile=False,
        )

    def visit_page(self):
        self.call("Page.navigate", url=self.site)
        self.wait_until("document.querySelector('.share')")

    def press(self, *keys):
        for key in keys:
            for kind in ["keyDown", "keyUp"]:
                self.call("Input.dispatchKeyEvent", type=kind, key=key)
        self.pass_frames(3)

    def texts(self, selector):
        return self.run(f"[...document.querySelectorAll({selector!r})].map(it => it.innerText)")

    def box(self, selector):
        return self.run(f"document.querySelector({selector!r}).getBoundingClientRect().toJSON()")
