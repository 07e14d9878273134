"""Drives the built site in Chromium, for the scripts in test/."""
import contextlib, functools, http.server, json, os, shutil, subprocess, sys, tempfile, threading, time


class QuietHandler(http.server.SimpleHTTPRequestHandler):
    def log_message(self, *_):
        pass


def call(method, session=None, **params):
    """Sends one command of the DevTools protocol, and returns its result."""
    message = {"id": 1, "method": method, "params": params}
    if session:
        message["sessionId"] = session
    browser.stdin.write(json.dumps(message).encode() + b"\0")
    browser.stdin.flush()
    while True:
        reply = json.loads(b"".join(iter(lambda: browser.stdout.read(1) or b"\0", b"\0")))
        if "id" in reply:
            return reply.get("result", {})


class Tab:
    def __init__(self, screen, first_script="", **context):
        target = call("Target.createTarget", url="about:blank", newWindow=True, **context)["targetId"]
        self.session = call("Target.attachToTarget", targetId=target, flatten=True)["sessionId"]
        call("Page.enable", self.session)
        call("Page.addScriptToEvaluateOnNewDocument", self.session, source=first_script)
        address = f"http://127.0.0.1:{server.server_port}/?screen={screen}"
        call("Page.navigate", self.session, url=address)
        self.wait_until("document.querySelector('main h1, main .alert')")

    def run(self, code):
        reply = call("Runtime.evaluate", self.session, expression=code, returnByValue=True)
        return reply.get("result", {}).get("value")

    def wait_until(self, condition):
        deadline = time.monotonic() + 20
        while not self.run(f"Boolean({condition})"):
            shown = self.run("document.body?.innerText")
            assert time.monotonic() < deadline, f"never true: {condition}\n{shown}"
            time.sleep(0.05)

    def expect(self, text):
        self.wait_until(f"document.body.textContent.includes({json.dumps(text)})")

    def click(self, label):
        button = f"""[...document.querySelectorAll('a, button:enabled')]
          .find(it => (it.ariaLabel ?? it.textContent.trim()) == {json.dumps(label)})"""
        self.wait_until(button)
        self.run(f"{button}.click()")

    def sign_in(self, name):
        self.run("document.querySelector('input').focus()")
        call("Input.insertText", self.session, text=name)
        self.click("Start taking calls")


@contextlib.contextmanager
def site_in_chromium():
    global browser, server
    chromium = os.environ.get("CHROME_PATH") or shutil.which("chromium") or shutil.which("google-chrome")
    if not chromium:
        with open(os.environ["SKIP_FILE"], "w") as reason:
            reason.write("Chromium wasn't found.")
        sys.exit()

    handler = functools.partial(QuietHandler, directory=os.environ["SITE"])
    server = http.server.ThreadingHTTPServer(("127.0.0.1", 0), handler)
    threading.Thread(target=server.serve_forever, daemon=True).start()

    with tempfile.TemporaryDirectory(ignore_cleanup_errors=True) as profile:
        # Chromium reads its commands from descriptor 3, and answers on 4.
        browser = subprocess.Popen(
            ["sh", "-c", 'exec "$@" 3<&0 4>&1 >/dev/null 2>&1', "sh", chromium, "--headless"]
            + ["--no-sandbox", "--remote-debugging-pipe", f"--user-data-dir={profile}"],
            stdin=subprocess.PIPE,
            stdout=subprocess.PIPE,
        )
        try:
            yield
        finally:
            browser.terminate()
            browser.wait()
