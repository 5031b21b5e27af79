"""Drives the built page in Chromium, for the scripts beside this file."""
import contextlib, functools, http.server, json, os, shutil, signal, subprocess, sys
import tempfile, threading, time

CHROMIUM = os.environ.get("CHROME_PATH") or shutil.which("chromium")

# What Stet puts before a key of the area :unsent, in localStorage.
UNSENT = "stet-account/:unsent/"


class Page:
    """The page in a new Chromium, which is driven over its debugging pipe."""

    def __init__(self, profile):
        flags = ["--headless", "--remote-debugging-pipe", f"--user-data-dir={profile}"]
        if os.environ.get("STET_NO_BROWSER_SANDBOX"):
            flags.append("--no-sandbox")

        self.process = subprocess.Popen(
            ["sh", "-c", 'exec "$@" 3<&0 4>&1 >/dev/null 2>&1', "sh", CHROMIUM, *flags],
            stdin=subprocess.PIPE, stdout=subprocess.PIPE, start_new_session=True)
        self.session = {}
        self.unread = b""

    def open(self, url):
        target = self.call("Target.createTarget", url=url, newWindow=True, width=1440, height=900)
        self.session = self.call("Target.attachToTarget", flatten=True, **target)

    def call(self, method, **params):
        request = {"id": 1, "method": method, "params": params, **self.session}
        self.process.stdin.write(json.dumps(request).encode() + b"\0")
        self.process.stdin.flush()
        while True:
            reply = self.read_message()
            if "id" in reply:
                return reply.get("result", {})

    def read_message(self):
        while b"\0" not in self.unread:
            self.unread += self.process.stdout.read1() or sys.exit("Chromium has gone.")
        message, self.unread = self.unread.split(b"\0", 1)
        return json.loads(message)

    def run(self, script):
        return self.call("Runtime.evaluate", expression=script).get("result", {}).get("value")

    def expect(self, script, expected):
        """Waits for a script to give this value."""
        for _ in range(150):
            found = self.run(script)
            if found == expected:
                return
            time.sleep(0.2)

        sys.exit(f"{script}\ngives {found!r}, and should give {expected!r}.")

    def click(self, label):
        self.expect(f"""{{
          const button = [...document.querySelectorAll('button, [role=menuitem]')].find(it =>
            it.checkVisibility() && (it.ariaLabel ?? it.textContent) == {json.dumps(label)})
          button?.click()
          !!button
        }}""", True)

    def enter(self, label, text):
        self.expect(f"""{{
          const field = [...document.querySelectorAll('input, textarea')].find(it =>
            (it.ariaLabel ?? it.labels[0]?.textContent) == {json.dumps(label)})
          field.value = {json.dumps(text)}
          for (const kind of ['input', 'change'])
            field.dispatchEvent(new Event(kind, {{bubbles: true}}))
        }}""", True)

    def expect_texts(self, selector, expected):
        matches = f"[...document.querySelectorAll({json.dumps(selector)})]"
        self.expect(f"{matches}.map(it => it.textContent).join(' ')", expected)

    def reload(self):
        self.run("window.is_old = true")
        self.call("Page.reload")
        self.expect("!window.is_old && !!document.querySelector('.summary')", True)

    def saved_claim(self):
        return self.run(f"localStorage['{UNSENT}claim']")

    def put(self, key, text):
        self.expect("!!document.querySelector('.summary')", True)
        self.run(f"localStorage['{UNSENT}{key}'] = {json.dumps(text)}")

    def load(self, claim):
        self.put("claim", claim)
        self.reload()


def entry(id, above, name, **kind):
    """A row of an outline, such as entry(1, [0], "Sofa", item={"claimed": 100})."""
    return {"id": id, "above": above, "name": name, "kind": {
        sort: value if sort == "earlier_payment" else {"stet_version": 2, **value}
        for sort, value in kind.items()}}


def claim_of(entries):
    order = {"first": "depreciation", "second": "deductibles", "third": "limits"}
    return json.dumps(
        {"stet_version": 3, "heading": {}, "order": order, "outline": {"entries": entries}})


@contextlib.contextmanager
def page_until_killed(profile, url):
    page = Page(profile)
    try:
        page.open(url)
        yield page
    finally:
        os.killpg(page.process.pid, signal.SIGKILL)
        page.process.wait()


def new_profile():
    return tempfile.TemporaryDirectory(ignore_cleanup_errors=True)


class QuietHandler(http.server.SimpleHTTPRequestHandler):
    def log_message(self, *_):
        pass


def serve_site():
    """Returns the page's address, or skips the script if there's no Chromium to open it in."""
    if not CHROMIUM:
        with open(os.environ["SKIP_FILE"], "w") as reason:
            reason.write("Chromium wasn't found.")
        sys.exit()

    handler = functools.partial(QuietHandler, directory=os.environ["SITE"])
    server = http.server.ThreadingHTTPServer(("127.0.0.1", 0), handler)
    threading.Thread(target=server.serve_forever, daemon=True).start()
    return "http://%s:%d/" % server.server_address
