"""Opens the built server's page in Chromium, for what a scene can't measure."""
import contextlib, json, os, pathlib, shutil, subprocess, sys, time
from club import URL

PROGRAM = os.environ.get("CHROME_PATH") or next(
    filter(None, map(shutil.which, ["chromium", "chromium-browser", "google-chrome", "chrome-headless-shell"])), None)


def skip_if_missing():
    if not PROGRAM:
        pathlib.Path(os.environ["SKIP_FILE"]).write_text("Chromium isn't installed.")
        sys.exit()


class Tab:
    def __init__(self, process):
        self.process, self.session, self.count = process, {}, 0
        target = self.send("Target.createTarget", url="about:blank")
        self.session = self.send("Target.attachToTarget", flatten=True, **target)

    def send(self, method, **params):
        self.count += 1
        message = {"id": self.count, "method": method, "params": params, **self.session}
        self.process.stdin.write(json.dumps(message).encode() + b"\0")
        self.process.stdin.flush()
        while True:
            reply = json.loads(b"".join(iter(self.next_byte, b"\0")))
            if reply.get("id") == self.count:
                assert "result" in reply, reply
                return reply["result"]

    def next_byte(self):
        return self.process.stdout.read(1) or sys.exit("Chromium stopped.")

    def visit(self, path):
        self.send("Page.navigate", url=URL + path)

    def wait_for(self, expression, is_ready):
        """Returns the expression's value, once it has one that's ready."""
        for _ in range(600):
            value = self.send("Runtime.evaluate", expression=expression, returnByValue=True)["result"].get("value")
            if value and is_ready(value):
                return value
            time.sleep(0.1)
        raise TimeoutError(expression)


@contextlib.contextmanager
def tab_of(member):
    # Chromium takes its commands on descriptor 3, and answers on 4. It only opens our own page.
    command = ["sh", "-c", 'exec "$@" 3<&0 4>&1 >/dev/null 2>&1', "sh", PROGRAM, "--headless", "--no-sandbox",
               "--remote-debugging-pipe", "--user-data-dir=profile", "--window-size=1280,800"]
    with subprocess.Popen(command, stdin=subprocess.PIPE, stdout=subprocess.PIPE) as process:
        try:
            tab = Tab(process)
            name, value = member.cookie.split("=", 1)
            tab.send("Network.setCookie", name=name, value=value, url=URL, secure=name.startswith("__"))
            yield tab
        finally:
            process.terminate()
