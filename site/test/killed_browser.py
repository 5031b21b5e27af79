#!/usr/bin/env python3
"""Changes outlast a browser that's killed. A page test can't kill its browser, so this does."""
import contextlib, functools, http.server, json, os, shutil, signal, subprocess, sys
import tempfile, threading, time

CHROMIUM = os.environ.get("CHROME_PATH") or shutil.which("chromium")
ADD_LEVEL = """[...document.querySelectorAll('button')]
  .find(button => button.textContent.includes('Add level')).click()"""


class Page:
    """The page in a new Chromium, which is driven over its debugging pipe."""

    def __init__(self, profile):
        flags = ["--headless", "--remote-debugging-pipe", f"--user-data-dir={profile}"]
        if os.environ.get("STET_NO_BROWSER_SANDBOX"):
            flags.append("--no-sandbox")

        self.process = subprocess.Popen(
            ["sh", "-c", 'exec "$@" 3<&0 4>&1 >/dev/null 2>&1', "sh", CHROMIUM, *flags],
            stdin=subprocess.PIPE, stdout=subprocess.PIPE, start_new_session=True)
        self.session = {}

    def open(self, url):
        target = self.call("Target.createTarget", url=url, newWindow=True, width=1440, height=900)
        self.session = self.call("Target.attachToTarget", flatten=True, **target)

    def call(self, method, **params):
        request = {"id": 1, "method": method, "params": params, **self.session}
        self.process.stdin.write(json.dumps(request).encode() + b"\0")
        self.process.stdin.flush()
        while True:
            reply = json.loads(b"".join(iter(self.read_byte, b"\0")))
            if "id" in reply:
                return reply.get("result", {})

    def read_byte(self):
        return self.process.stdout.read(1) or sys.exit("Chromium has gone.")

    def run(self, script):
        return self.call("Runtime.evaluate", expression=script).get("result", {}).get("value")

    def expect_new_levels(self, expected):
        """Waits for the outline to have this many rows that are called "New level"."""
        for _ in range(150):
            found = self.run("""document.querySelector('.entry') && [...document
              .querySelectorAll('.entry b')].filter(it => it.textContent == 'New level').length""")
            if found == expected:
                return
            time.sleep(0.2)

        sys.exit(f"The outline has {found} new levels, and should have {expected}.")


@contextlib.contextmanager
def page_until_killed(profile, url):
    page = Page(profile)
    try:
        page.open(url)
        yield page
    finally:
        os.killpg(page.process.pid, signal.SIGKILL)
        page.process.wait()


class QuietHandler(http.server.SimpleHTTPRequestHandler):
    def log_message(self, *_):
        pass


def main():
    if not CHROMIUM:
        with open(os.environ["SKIP_FILE"], "w") as reason:
            reason.write("Chromium wasn't found.")
        return

    handler = functools.partial(QuietHandler, directory=os.environ["SITE"])
    server = http.server.ThreadingHTTPServer(("127.0.0.1", 0), handler)
    url = "http://%s:%d/" % server.server_address
    threading.Thread(target=server.serve_forever, daemon=True).start()

    with tempfile.TemporaryDirectory(ignore_cleanup_errors=True) as profile:
        with page_until_killed(profile, url) as page:
            page.expect_new_levels(0)

            # Chromium writes its first change to disk soon, and holds later ones for a minute.
            for count in [1, 2]:
                page.run(ADD_LEVEL)
                page.expect_new_levels(count)
                time.sleep(7)

        with page_until_killed(profile, url) as page:
            page.expect_new_levels(2)


main()
