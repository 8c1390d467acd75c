"""Opens the built page in Chromium, for the scripts that time it."""
import contextlib, functools, http.server, json, os, shutil, subprocess, sys, tempfile, threading, time


class Site(http.server.SimpleHTTPRequestHandler):
    def log_message(self, *_):
        pass


class Tab:
    """Speaks Chromium's debugging protocol, which it reads from file 3 and writes to file 4."""

    def __init__(self, chromium, profile):
        flags = f"--headless --no-sandbox --remote-debugging-pipe --user-data-dir={profile}"
        command = f'exec "$0" {flags} about:blank 3<&0 4>&1 </dev/null >/dev/null 2>&1'
        self.process = subprocess.Popen(["sh", "-c", command, chromium], stdin=-1, stdout=-1)
        self.unread, self.count, self.session = b"", 0, {}
        target = self.call("Target.createTarget", url="about:blank")
        self.session = self.call("Target.attachToTarget", flatten=True, **target)

    def call(self, method, **params):
        self.count += 1
        request = {"id": self.count, "method": method, "params": params, **self.session}
        self.process.stdin.write(json.dumps(request).encode() + b"\0")
        self.process.stdin.flush()
        while True:
            while b"\0" not in self.unread:
                self.unread += self.process.stdout.read1() or sys.exit("Chromium has gone")
            message, self.unread = self.unread.split(b"\0", 1)
            if json.loads(message).get("id") == self.count:
                return json.loads(message).get("result", {})

    def run(self, code):
        return self.call("Runtime.evaluate", expression=code).get("result", {}).get("value")

    def text(self, selector):
        """Waits for it to be drawn."""
        deadline = time.monotonic() + 120
        while (found := self.run(f"document.querySelector('{selector}')?.innerText")) is None:
            assert time.monotonic() < deadline, f"{selector} was never drawn"
            time.sleep(0.02)
        return found

    def click(self, selector):
        self.text(selector)
        self.run(f"document.querySelector('{selector}').click()")

    def choose(self, name, text):
        self.text(".drop-zone")
        self.run(f"""{{
            const chosen = new DataTransfer(), input = document.querySelector('input[type=file]');
            chosen.items.add(new File([{json.dumps(text)}], '{name}'));
            input.files = chosen.files;
            input.dispatchEvent(new Event('change', {{ bubbles: true }}));
        }}""")

    def start_book(self, address, pastures):
        book = {"ranch": "La Grande", "pastures": list(enumerate(pastures, 1)), "animals": []}
        self.call("Page.navigate", url=address)
        self.click('[aria-label="The book"]')
        self.click("[role=menuitem]:nth-of-type(3)")
        self.choose("book.json", json.dumps({"book": book, "is_sample": False}))
        self.text("main > .empty h2")


@contextlib.contextmanager
def new_book(pastures, kind=Tab):
    """Gives a tab that shows a book with these pastures, and no animals."""
    names = [os.environ.get("CHROME_PATH", ""), "chromium", "chromium-browser", "google-chrome"]
    chromium = next(filter(None, map(shutil.which, names)), None) or sys.exit("This needs Chromium")
    site = functools.partial(Site, directory=os.environ["SITE"])
    server = http.server.ThreadingHTTPServer(("127.0.0.1", 0), site)
    threading.Thread(target=server.serve_forever, daemon=True).start()
    with tempfile.TemporaryDirectory(ignore_cleanup_errors=True) as profile:
        tab = kind(chromium, profile)
        try:
            tab.start_book(f"http://127.0.0.1:{server.server_port}/", pastures)
            yield tab
        finally:
            tab.process.terminate()
            tab.process.wait()
