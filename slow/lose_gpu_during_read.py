#!/usr/bin/env python3
"""Takes the GPU away in the middle of a read, and checks that the page goes on counting.

A page test can't do that, since its tab lets every read finish first. This goes by the real clock,
so the gate doesn't run it. Run it from the project's top, with Chromium on the PATH.
"""
import json
import os
import subprocess
import tempfile
import time

ADDRESS = "http://127.0.0.1:8080"

# Nothing is drawn, since the GPU is in software. A count is the only read of this size.
BEFORE_PAGE = """
GPURenderPassEncoder.prototype.draw = () => {};
window.devices = [];
const { requestDevice } = GPUAdapter.prototype, { mapAsync } = GPUBuffer.prototype;
GPUAdapter.prototype.requestDevice = async function (...options) {
  devices.push(await requestDevice.apply(this, options));
  return devices.at(-1);
};
GPUBuffer.prototype.mapAsync = function (...range) {
  const read = mapAsync.apply(this, range);
  if (window.isDoomed && this.size >= 216 * 16) devices[0].destroy();
  return read;
};
"""


class Tab:
    """A tab of Chromium, which takes commands on file descriptor 3 and answers on 4."""

    def __init__(self, profile):
        commands, self.commands = os.pipe()
        self.answers, answers = os.pipe()

        def connect():
            for end, number in [(os.dup(commands), 3), (os.dup(answers), 4)]:
                os.dup2(end, number)

        flags = "--headless=new --no-sandbox --remote-debugging-pipe --window-size=420,420"
        software = (
            "--enable-unsafe-webgpu --use-webgpu-adapter=swiftshader --use-angle=swiftshader"
            " --enable-features=Vulkan --use-vulkan=swiftshader --enable-unsafe-swiftshader"
        )
        self.browser = subprocess.Popen(
            ["chromium", *flags.split(), *software.split(), f"--user-data-dir={profile}"],
            preexec_fn=connect,
            close_fds=False,
            stderr=subprocess.DEVNULL,
        )
        os.close(answers)
        self.unread, self.session = b"", {}
        target = self.call("Target.createTarget", url="about:blank")
        self.session = self.call("Target.attachToTarget", flatten=True, **target)

    def call(self, method, **params):
        command = {"id": 1, "method": method, "params": params, **self.session}
        os.write(self.commands, json.dumps(command).encode() + b"\0")
        while True:
            while b"\0" not in self.unread:
                more = os.read(self.answers, 1 << 16)
                assert more, "Chromium has gone"
                self.unread += more
            text, self.unread = self.unread.split(b"\0", 1)
            if "id" in (answer := json.loads(text)):
                return answer.get("result", {})

    def run(self, script):
        return self.call("Runtime.evaluate", expression=script).get("result", {}).get("value")

    def click(self, label):
        self.run(f"document.querySelector('[aria-label=\"{label}\"]').click()")

    def expect(self, what, condition):
        deadline = time.time() + 90
        while not self.run(condition):
            assert time.time() < deadline, f"It never happened that {what}."
            time.sleep(0.5)


def check(tab):
    fresh = "document.querySelectorAll('.ledger dd')[2].textContent"
    tab.call("Page.enable")
    tab.call("Page.addScriptToEvaluateOnNewDocument", source=BEFORE_PAGE)
    tab.call("Page.navigate", url=ADDRESS)
    tab.expect("the tutor's developer was counted", f"{fresh} != '0'")
    tab.click("Rock")
    tab.run("window.isDoomed = true")
    tab.expect("the darkroom started again", f"devices.length == 2 && {fresh} == '0'")
    tab.click("Develop")
    tab.expect("developer was counted on the new GPU", f"{fresh} != '0'")


with tempfile.TemporaryDirectory(ignore_cleanup_errors=True) as profile:
    server = subprocess.Popen(["stet", "run"], stdout=subprocess.PIPE, stderr=subprocess.STDOUT, text=True)
    tab = None
    try:
        assert any(ADDRESS in line for line in server.stdout), "The page wasn't served."
        tab = Tab(profile)
        check(tab)
        print("passed")
    finally:
        for process in [server] + ([tab.browser] if tab else []):
            process.terminate()
            process.wait()
