#!/usr/bin/env python3
"""Times every kind of press on the built site, in Chromium, since a page test has no real clock."""
import functools
import http.server
import json
import os
import queue
import signal
import subprocess
import sys
import tempfile
import threading

import chromium

LIMIT_MS = 500
TRIES = 3  # A busy machine can hold up any press, but it won't hold up the same one every time.

# Of 120,000 tables of the top level, these took the longest to find a smallest firm repair for.
HARDEST = [
    """44 0 0 30 41 44 44  4 28 0 6 27 24 24  31 0 35 26 28 28 4  4 0 70 8 64 59 50
       46 48 63 32 1 1 47  46 52 0 38 49 0 44  55 65 66 36 2 53 6  23 1 8 20 23 26 28""",
    """2 3 33 43 38 36 29  0 38 18 0 34 26 33  41 39 6 38 36 0 26  74 54 35 0 7 42 3
       0 0 8 29 25 26 27  35 21 16 28 18 2 22  0 30 29 35 0 22 6  5 53 29 4 38 0 38""",
    """61 1 0 48 62 37 54  55 32 2 38 57 37 2  7 31 41 4 50 34 43  48 0 44 40 0 6 40
       0 7 8 21 29 29 25  55 28 0 38 6 4 49  0 34 66 56 79 53 7  41 23 37 0 38 25 33""",
]
VAST = "400000000 300000000 20  200000000 100000000 5  11 12 6"

# Plays a round of each save, and sends back how long each press took, up to its drawing.
DRIVER = """<iframe width="1280" height="900"></iframe><script type="module">
const frame = document.querySelector("iframe"), times = {};
const all = selector => [...frame.contentDocument.querySelectorAll(selector)];
const button = text => all("button").find(it => it.textContent.trim() == text);
const drawn = () => new Promise(done => requestAnimationFrame(() => setTimeout(done)));

async function play(name, save) {
  async function press(label, target = button(label)) {
    const start = performance.now();
    target.click();
    await drawn();
    times[`${name}: ${label}`] = Math.max(times[`${name}: ${label}`] ?? 0, performance.now() - start);
  }

  localStorage.drill = JSON.stringify(save);
  await new Promise(done => { frame.onload = done; frame.src = "/"; });
  while (!button("Check my marks")) await drawn();
  await press("a blank", all("[data-ink=blank]")[0]);
  await press("Check my marks");
  await press("a safe blank", all("dd[data-outcome=rightly_left] button")[0]);
  await press("Greatest", all(".ends button")[1]);
  await press("Protect this table");
  while (button("Hint").ariaDisabled != "true") await press("Hint");
  for (const cell of all(".hinted")) await press("a count", cell);
  await press("Check my repair");
  if (!all("[data-grade=firm]").length) throw `${name}: the hints didn't make a firm repair`;

  await press("2. Review");
  await press("3. Protect");
  for (const cell of all("[data-ink=published]")) cell.click();
  await drawn();
  await press("Check my repair");
  await press("Next table");
  await press("Last table");
  await press("Check my marks");
  await press("Protect this table");
  await press("Last table");
}

try {
  for (const [name, save] of Object.entries(SAVES)) await play(name, save);
} catch (error) {
  times.error = String(error);
}
fetch("/", { method: "POST", body: JSON.stringify(times) });
</script>"""


def save_of(text, columns, is_blank=lambda count: count < 10):
    counts = [int(word) for word in text.split()]
    shape = {"rows": len(counts) // columns, "columns": columns}
    table = {"shape": shape, "counts": counts, "is_blank": [is_blank(count) for count in counts]}
    return {"progress": {"level": 6}, "round": {"seed": 1, "level": 6, "table": table}}


saves = {f"hard table {at + 1}": save_of(text, 7) for at, text in enumerate(HARDEST)}
saves["vast table"] = save_of(VAST, 3, lambda count: not 10 <= count <= 20)
reports = queue.Queue()


class Site(http.server.SimpleHTTPRequestHandler):
    def do_GET(self):
        if self.path != "/driver":
            return super().do_GET()
        self.send_response(200)
        self.send_header("Content-Type", "text/html")
        self.end_headers()
        self.wfile.write(DRIVER.replace("SAVES", json.dumps(saves)).encode())

    def do_POST(self):
        reports.put(json.loads(self.rfile.read(int(self.headers["Content-Length"]))))

    def log_message(self, *_):
        pass


def time_presses(url):
    with tempfile.TemporaryDirectory(ignore_cleanup_errors=True) as profile:
        flags = ["--headless", "--no-sandbox", "--window-size=1400,1000", f"--user-data-dir={profile}"]
        browser = subprocess.Popen(
            [chromium.PROGRAM, *flags, url], stderr=subprocess.DEVNULL, start_new_session=True
        )
        try:
            return reports.get(timeout=120)
        finally:
            os.killpg(browser.pid, signal.SIGKILL)
            browser.wait()


def main():
    chromium.take_turn(alone=True)
    handler = functools.partial(Site, directory=os.environ["SITE"])
    server = http.server.ThreadingHTTPServer(("127.0.0.1", 0), handler)
    threading.Thread(target=server.serve_forever, daemon=True).start()

    best = {}
    for _ in range(TRIES):
        times = time_presses(f"http://127.0.0.1:{server.server_port}/driver")
        if "error" in times:
            sys.exit(times["error"])
        best = {press: min(ms, best.get(press, ms)) for press, ms in times.items()}
        slowest = max(best, key=best.get)
        print(f"The slowest press took {best[slowest]:.0f} ms ({slowest}).")
        if best[slowest] <= LIMIT_MS:
            return
    sys.exit(f"That's over {LIMIT_MS} ms.")


main()
