"""What the scripts here share: the page, served and opened in a Chromium that goes by the real clock.

Run them one at a time from the project's top, with Chromium on the PATH.
"""
import contextlib
import json
import os
import subprocess
import tempfile
import time

ADDRESS = "http://127.0.0.1:8080"

# Nothing is drawn, since the GPU is in software. A script that sets `dooms` loses the GPU in the
# middle of the next read whose size in bytes it returns true for.
BEFORE_PAGE = """
GPURenderPassEncoder.prototype.draw = () => {};
window.devices = [];
const { requestDevice } = GPUAdapter.prototype, { mapAsync } = GPUBuffer.prototype;
GPUAdapter.prototype.requestDevice = async function (...options) {
  devices.push(await requestDevice.apply(this, options));
  return devices.at(-1);
};
GPUBuffer.prototype.mapAsync = function (...range) {
  const read = mapAsync.apply(this, range);
  if (window.dooms?.(this.size)) devices[0].destroy();
  return read;
};
"""

FRESH = "document.querySelectorAll('.ledger dd')[2].textContent"
PRINTS = "document.querySelectorAll('.print').length"
ASKS_BEFORE_RELOAD = "!dispatchEvent(new Event('beforeunload', { cancelable: true }))"


class Tab:
    """A tab of Chromium, which takes commands on file descriptor 3 and answers on 4."""

    def __init__(self, profile):
        commands, self.commands = os.pipe()
        self.answers, answers = os.pipe()

        def connect():
            for end, number in [(os.dup(commands), 3), (os.dup(answers), 4)]:
                os.dup2(end, number)

        flags = "--headless=new --no-sandbox --remote-debugging-pipe --window-size=420,420"
        software = (
            "--enable-unsafe-webgpu --use-webgpu-adapter=swiftshader --use-angle=swiftshader"
            " --enable-features=Vulkan --use-vulkan=swiftshader --enable-unsafe-swiftshader"
        )
        self.browser = subprocess.Popen(
            ["chromium", *flags.split(), *software.split(), f"--user-data-dir={profile}"],
            preexec_fn=connect,
            close_fds=False,
            stderr=subprocess.DEVNULL,
        )
        os.close(answers)
        self.unread, self.session = b"", {}
        target = self.call("Target.createTarget", url="about:blank")
        self.session = self.call("Target.attachToTarget", flatten=True, **target)

    def call(self, method, **params):
        command = {"id": 1, "method": method, "params": params, **self.session}
        os.write(self.commands, json.dumps(command).encode() + b"\0")
        return self.hear(lambda message: "id" in message).get("result", {})

    def hear(self, is_wanted):
        """Waits for an answer or an event from Chromium, and drops any others that come first."""
        while True:
            while b"\0" not in self.unread:
                more = os.read(self.answers, 1 << 16)
                assert more, "Chromium has gone"
                self.unread += more
            text, self.unread = self.unread.split(b"\0", 1)
            if is_wanted(message := json.loads(text)):
                return message

    def run(self, script):
        answer = self.call("Runtime.evaluate", expression=script, awaitPromise=True, returnByValue=True)
        return answer.get("result", {}).get("value")

    def crash_gpu(self):
        """Ends the GPU's whole process, which takes more with it than a WebGPU device."""
        session, self.session = self.session, {}
        self.call("Browser.crashGpuProcess")
        self.session = session

    def resize(self, width, height):
        self.call("Emulation.setDeviceMetricsOverride", width=width, height=height, deviceScaleFactor=1, mobile=False)

    def click(self, *labels):
        """All of the clicks come between the same two frames."""
        self.run(";".join(f"document.querySelector('[aria-label=\"{each}\"]').click()" for each in labels))

    def press(self, words):
        """Presses the last button that has these words on it, once there's one."""
        button = f"[...document.querySelectorAll('button')].findLast(each => each.textContent.includes('{words}'))"
        self.expect(f"{words} was offered", f"!!{button}")
        self.run(f"{button}.click()")

    def expect(self, what, condition, seconds=180):
        deadline = time.time() + seconds
        while not self.run(condition):
            assert time.time() < deadline, f"It never happened that {what}."
            time.sleep(0.5)

    def take_over(self):
        self.expect("the tutor began", "document.querySelector('header p').textContent.includes('enlarger')")
        self.click("New sheet")

    def new_sheet(self):
        self.click("New sheet")
        self.expect("the paper was dry", f"{FRESH} == '0'")

    def finish_a_print(self):
        self.click("Develop")
        self.expect("developer was counted", f"{FRESH} != '0'")
        self.click("Stop bath")


@contextlib.contextmanager
def open_page():
    with tempfile.TemporaryDirectory(ignore_cleanup_errors=True) as profile:
        server = subprocess.Popen(["stet", "run"], stdout=subprocess.PIPE, stderr=subprocess.STDOUT, text=True)
        tab = None
        try:
            assert any(ADDRESS in line for line in server.stdout), "The page wasn't served."
            tab = Tab(profile)
            tab.call("Page.enable")
            tab.call("Page.addScriptToEvaluateOnNewDocument", source=BEFORE_PAGE)
            tab.call("Page.navigate", url=ADDRESS)
            yield tab
            print("passed")
        finally:
            for process in [server] + ([tab.browser] if tab else []):
                process.terminate()
                process.wait()
