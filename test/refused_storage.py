#!/usr/bin/env python3
"""Tries the built site in a Chromium that refuses storage, which a page test can't arrange."""
import functools, http.server, json, os, shutil, subprocess, sys, tempfile, threading, time

# While `refuses` is set, every use of IndexedDB fails, as it does when the connection is lost.
REFUSING = """
  refuses = true
  written = []
  const put = IDBObjectStore.prototype.put
  IDBObjectStore.prototype.put = function (...args) {
    written.push(JSON.stringify(args))
    return put.apply(this, args)
  }
  const transaction = IDBDatabase.prototype.transaction
  IDBDatabase.prototype.transaction = function (...args) {
    if (refuses) throw new DOMException('The connection was lost.', 'UnknownError')
    return transaction.apply(this, args)
  }"""

BLOCKING = """
  for (const name of ['localStorage', 'sessionStorage', 'indexedDB'])
    Object.defineProperty(window, name, { get() { throw new DOMException('', 'SecurityError') } })"""


class QuietHandler(http.server.SimpleHTTPRequestHandler):
    def log_message(self, *_):
        pass


def call(method, session=None, **params):
    """Sends one command of the DevTools protocol, and returns its result."""
    message = {"id": 1, "method": method, "params": params}
    if session:
        message["sessionId"] = session
    browser.stdin.write(json.dumps(message).encode() + b"\0")
    browser.stdin.flush()
    while True:
        reply = json.loads(b"".join(iter(lambda: browser.stdout.read(1) or b"\0", b"\0")))
        if "id" in reply:
            return reply.get("result", {})


class Tab:
    def __init__(self, screen, first_script=""):
        target = call("Target.createTarget", url="about:blank", newWindow=True)["targetId"]
        self.session = call("Target.attachToTarget", targetId=target, flatten=True)["sessionId"]
        call("Page.enable", self.session)
        call("Page.addScriptToEvaluateOnNewDocument", self.session, source=first_script)
        address = f"http://127.0.0.1:{server.server_port}/?screen={screen}"
        call("Page.navigate", self.session, url=address)
        self.wait_until("document.querySelector('main h1, main .alert')")

    def run(self, code):
        return call("Runtime.evaluate", self.session, expression=code).get("result", {}).get("value")

    def wait_until(self, condition):
        deadline = time.monotonic() + 20
        while not self.run(f"Boolean({condition})"):
            shown = self.run("document.body?.innerText")
            assert time.monotonic() < deadline, f"never true: {condition}\n{shown}"
            time.sleep(0.05)

    def expect(self, text):
        self.wait_until(f"document.body.textContent.includes({json.dumps(text)})")

    def click(self, label):
        button = f"""[...document.querySelectorAll('a, button:enabled')]
          .find(it => (it.ariaLabel ?? it.textContent.trim()) == {json.dumps(label)})"""
        self.wait_until(button)
        self.run(f"{button}.click()")

    def sign_in(self, name):
        self.run("document.querySelector('input').focus()")
        call("Input.insertText", self.session, text=name)
        self.click("Start taking calls")


def a_refused_read_loses_no_record():
    ada = Tab("drill")
    ada.sign_in("Ada")
    ada.click("Covered")
    Tab("team").wait_until("document.querySelector('table')?.innerText.includes('In training')")

    # The browser recovers just after the page has opened, so a save would now work.
    refused = Tab("drill", REFUSING)
    refused.run("refuses = false")
    if refused.run("Boolean(document.querySelector('input'))"):
        refused.sign_in("Ada")
        time.sleep(1)

    later = Tab("drill")
    later.click("Carry on as Ada")
    later.expect("Call 2 ")


def no_button_saves_a_record_until_they_have_been_read():
    for screen in ["drill", "team", "recall"]:
        tab = Tab(screen, REFUSING)
        tab.run("refuses = false; document.querySelector('input')?.focus()")
        call("Input.insertText", tab.session, text="Ben")
        for button in range(tab.run("document.querySelectorAll('main button').length")):
            tab.run(f"document.querySelectorAll('main button')[{button}]?.click()")
        time.sleep(1)
        written = tab.run("written.filter(it => it.includes('agents/')).length")
        assert written == 0, f"the {screen} screen saved a record"

    # The same spy does see a record that's saved after a good read.
    tab = Tab("drill", REFUSING + "; refuses = false")
    tab.sign_in("Ben")
    tab.wait_until("written.some(it => it.includes('agents/'))")


def a_browser_that_allows_no_storage_is_told_so():
    for screen in ["drill", "team"]:
        Tab(screen, BLOCKING).expect("won't let the page read the agents' records")
    Tab("recall", BLOCKING).expect("Set up the recall")


chromium = os.environ.get("CHROME_PATH") or shutil.which("chromium") or shutil.which("google-chrome")
if not chromium:
    with open(os.environ["SKIP_FILE"], "w") as reason:
        reason.write("Chromium wasn't found.")
    sys.exit()

handler = functools.partial(QuietHandler, directory=os.environ["SITE"])
server = http.server.ThreadingHTTPServer(("127.0.0.1", 0), handler)
threading.Thread(target=server.serve_forever, daemon=True).start()

with tempfile.TemporaryDirectory(ignore_cleanup_errors=True) as profile:
    # Chromium reads its commands from descriptor 3, and answers on 4.
    browser = subprocess.Popen(
        ["sh", "-c", 'exec "$@" 3<&0 4>&1 >/dev/null 2>&1', "sh", chromium, "--headless"]
        + ["--no-sandbox", "--remote-debugging-pipe", f"--user-data-dir={profile}"],
        stdin=subprocess.PIPE,
        stdout=subprocess.PIPE,
    )
    try:
        no_button_saves_a_record_until_they_have_been_read()
        a_refused_read_loses_no_record()
        a_browser_that_allows_no_storage_is_told_so()
    finally:
        browser.terminate()
        browser.wait()
