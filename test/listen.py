#!/usr/bin/env python3
"""Opens the built site in Chromium, and listens to what it sends to the speaker.

A page test doesn't run the audio thread, so this is the one check of the whole path. It also
breaks the browser's audio in several ways, which a page test can't do, and reads what the page says.
And it opens the link to the largest talk, from a server that refuses long requests.
"""
import functools
import http.server
import json
import os
import shutil
import subprocess
import sys
import tempfile
import threading
import time

CEILING = 0.8
LONGEST_REQUEST = 8000

# How high 440 Hz stands alone at 100%, at the volume that the page opens with.
USUAL_PEAK = 0.1515

# Whatever the page connects to the speaker is connected to an analyser too.
EAR = """
const connect = AudioNode.prototype.connect
AudioNode.prototype.connect = function (destination) {
  window.ear = new AnalyserNode(this.context, { fftSize: 16384, smoothingTimeConstant: 0 })
  connect.call(this, ear)
  return connect.call(this, destination)
}
window.peak = () => {
  const samples = new Float32Array(16384)
  window.ear?.getFloatTimeDomainData(samples)
  return Math.max(...samples.map(Math.abs))
}
window.pitch = () => {
  const bins = new Float32Array(8192)
  window.ear?.getFloatFrequencyData(bins)
  return bins.indexOf(Math.max(...bins)) * (window.ear?.context.sampleRate ?? 0) / 16384
}
window.strength = hertz => {
  const samples = new Float32Array(12000)
  window.ear?.getFloatTimeDomainData(samples)
  const along = wave => samples.reduce(
    (sum, sample, at) => sum + sample * wave(2 * Math.PI * hertz * at / 48000), 0)
  return 2 * Math.hypot(along(Math.sin), along(Math.cos)) / samples.length
}
window.control = label => [...document.querySelectorAll("button, input, meter, select")]
  .find(it => (it.ariaLabel ?? (it.labels[0] ?? it).textContent) == label)
window.texts = selector => [...document.querySelectorAll(selector)].map(it => it.textContent)
window.alerts = () => [...document.querySelectorAll("[role=alert]")]
  .map(it => it.textContent).join("")
window.swap = (owner, name, replacement) => {
  const original = Object.getOwnPropertyDescriptor(owner, name)
  delete owner[name]
  if (replacement) owner[name] = replacement
  window.mend = () => Object.defineProperty(owner, name, original)
}
"""

# On a slow device, the audio thread takes longer than a frame to answer the page.
SLOW_THREAD = """
const post = MessagePort.prototype.postMessage
MessagePort.prototype.postMessage = function (...message) {
  setTimeout(() => post.apply(this, message), 50)
}
"""

# Ways to change the speed on every frame.
TURNINGS = {
    "a sweep": "control('Sweep').click(); window.isTurning = () => Boolean(control('Stop'))",
    "a hand on the dial": """
      let turns = 0
      setInterval(() => document.querySelector(".dial").dispatchEvent(new KeyboardEvent(
        "keydown", { key: turns++ % 20 < 10 ? "ArrowUp" : "ArrowDown", bubbles: true })), 16)
      window.isTurning = () => true
    """,
}

NO_SOUND = "This browser couldn’t start the sound."

# The ways in which a browser can fail to start sound, each as the arguments for `swap`.
BREAKAGES = {
    "it has no Web Audio": "window, 'AudioContext'",
    "it refuses the sample rate":
        "window, 'AudioContext', function () { throw new DOMException('', 'NotSupportedError') }",
    "the page isn't secure": "BaseAudioContext.prototype, 'audioWorklet'",
    "the synth doesn't load":
        "Worklet.prototype, 'addModule', () => Promise.reject(new DOMException('', 'AbortError'))",
    "the device doesn't wake":
        "AudioContext.prototype, 'resume',"
        " () => Promise.reject(new DOMException('', 'InvalidStateError'))",
}


class Browser:
    """A tab in Chromium, driven by the DevTools protocol on file descriptors 3 and 4."""

    def __init__(self, program, profile):
        flags = ["--headless", "--no-sandbox", "--mute-audio", "--remote-debugging-pipe"]
        self.process = subprocess.Popen(
            ["sh", "-c", 'exec "$@" 3<&0 4>&1 >/dev/null 2>&1', "sh",
             program, *flags, f"--user-data-dir={profile}"],
            stdin=subprocess.PIPE, stdout=subprocess.PIPE)
        self.last_id = 0
        self.session = {}
        target = self.call("Target.createTarget", url="about:blank")
        self.session = self.call("Target.attachToTarget", flatten=True, **target)
        self.call("Page.enable")
        self.call("Page.addScriptToEvaluateOnNewDocument", source=EAR)

    def call(self, method, **params):
        self.last_id += 1
        request = {"id": self.last_id, "method": method, "params": params, **self.session}
        self.process.stdin.write(json.dumps(request).encode() + b"\0")
        self.process.stdin.flush()
        while True:
            reply = json.loads(b"".join(iter(lambda: self.process.stdout.read(1) or b"\0", b"\0")))
            if reply.get("id") == self.last_id:
                return reply["result"]

    def run(self, code):
        reply = self.call("Runtime.evaluate", expression=code, userGesture=True)
        assert "exceptionDetails" not in reply, f"{code}: {reply}"
        return reply["result"].get("value")

    def click(self, label):
        self.run(f"control({label!r}).click()")

    def type(self, label, text):
        self.run(f"control({label!r}).value = {text!r};"
                 f"control({label!r}).dispatchEvent(new Event('input', {{ bubbles: true }}))")

    def set_loudness(self, name, percent):
        choice = f"control({f'Loudness of {name}'!r})"
        self.run(f"{choice}.value = {percent};"
                 f"{choice}.dispatchEvent(new Event('change', {{ bubbles: true }}))")

    def press_space(self):
        for kind in ["keyDown", "keyUp"]:
            self.call("Input.dispatchKeyEvent", type=kind, key=" ", code="Space", text=" ",
                      windowsVirtualKeyCode=32)

    def expect(self, condition):
        deadline = time.monotonic() + 30
        while not self.run(condition):
            assert time.monotonic() < deadline, f"This never came true: {condition}"
            time.sleep(0.05)

    def close(self):
        # Chromium quits when its pipe closes.
        self.process.communicate(timeout=30)


class QuietFiles(http.server.SimpleHTTPRequestHandler):
    def do_GET(self):
        if len(self.raw_requestline) + len(bytes(self.headers)) > LONGEST_REQUEST:
            self.send_error(414)
        else:
            super().do_GET()

    def log_message(self, *_):
        pass


def add_hum(browser, name):
    browser.type("New rate", f"{name}: 18,000 times a minute")
    browser.click("Add")
    browser.expect(f"Boolean(control('Mute {name}'))")


def open_page(browser, url):
    browser.run("window.isOld = true")
    browser.call("Page.navigate", url=url)
    browser.expect("!window.isOld && Boolean(window.control?.('Clear'))")


def fail_to_start(browser, url, breakage):
    open_page(browser, url)
    browser.run(f"void swap({breakage})")
    browser.click("Turn sound on")
    browser.expect(f"alerts() == {NO_SOUND!r} && Boolean(control('Turn sound on'))")

    # The rest of the page goes on working, and a later try starts afresh.
    add_hum(browser, "hum")
    browser.run("void mend()")
    browser.click("Turn sound on")
    browser.expect("Math.abs(pitch() - 300) < 3 && alerts() == ''")


def fail_to_start_on_a_slide(browser, url):
    open_page(browser, url)
    browser.run(f"void swap({BREAKAGES['it has no Web Audio']})")
    browser.click("Add step")
    browser.click("Present")
    browser.expect("texts('.slide .count') == '1 of 1' && alerts() == ''")
    browser.run("document.querySelector(`.slide [aria-label='Turn sound on']`).click()")
    browser.expect(f"texts('.slide [role=alert]') == {NO_SOUND!r}"
                   " && texts('.slide .count') == '1 of 1'")


def listen(browser, url):
    open_page(browser, url)
    browser.click("Turn sound on")
    browser.expect("peak() > 0.1")
    browser.click("Clear")
    browser.expect("peak() == 0")

    add_hum(browser, "hum")
    browser.expect("Math.abs(pitch() - 300) < 3")
    browser.click("× 2")
    browser.expect("Math.abs(pitch() - 600) < 3")
    browser.click("Mute hum")
    browser.expect("peak() == 0")
    browser.click("Unmute hum")

    browser.click("Turn sound off")
    browser.expect("ear.context.state == 'closed'")
    browser.click("Turn sound on")
    browser.expect("ear.context.state == 'running' && Math.abs(pitch() - 600) < 3")

    browser.type("Volume", "100")
    for number in range(2, 9):
        add_hum(browser, f"hum {number}")
        time.sleep(0.3)
        assert browser.run("peak()") <= CEILING
    browser.expect(f"peak() > 0 && Math.abs(control('Output').value - peak() / {CEILING}) < 0.02")
    for number in range(2, 9):
        browser.set_loudness(f"hum {number}", 400)
        time.sleep(0.1)
        assert browser.run("peak()") <= CEILING
    browser.type("Volume", "0")
    browser.expect("peak() == 0")


def listen_while_turning(browser, url, turning):
    def expect(condition):
        browser.expect(f"({condition}) && isTurning()")

    open_page(browser, url)
    browser.run(f"{SLOW_THREAD}; {turning}; undefined")
    browser.click("Turn sound on")
    expect("peak() > 0.02 && control('Output').value > 0.02")
    browser.type("Volume", "0")
    expect("peak() == 0 && control('Output').value == 0")
    browser.type("Volume", "100")
    expect("peak() > 0.02")
    for name in ["heartbeats", "breaths", "meals", "full moon", "birthday"]:
        browser.click(f"Mute {name}")
    expect("peak() == 0")


def listen_to_a_talk(browser, url):
    open_page(browser, url)
    browser.click("Clear")
    add_hum(browser, "hum")
    browser.click("Add step")
    for _ in range(2):
        browser.click("× 2")
    browser.click("Add step")
    browser.click("Mute hum")
    browser.click("Add step")
    browser.click("Unmute hum")
    browser.click("÷ 2")
    browser.click("Turn sound on")
    browser.expect("Math.abs(pitch() - 600) < 3")
    browser.click("Present")
    browser.expect("Math.abs(pitch() - 300) < 3")

    # Space goes on, and doesn't press the button that has the focus.
    browser.run("document.querySelector('.slide [aria-label=Leave]').focus()")
    browser.run("window.pitches = []; setInterval(() => pitches.push(pitch()), 50)")
    browser.press_space()
    browser.expect("Math.abs(pitch() - 1200) < 3")
    browser.expect("pitches.some(it => it > 320 && it < 590)")
    browser.press_space()
    browser.expect("peak() == 0 && texts('.slide .band') == 'Muted'")
    browser.click("Leave")
    browser.expect("Math.abs(pitch() - 600) < 3")


def listen_to_loudness(browser, url):
    def expect_height(factor):
        browser.expect(f"Math.abs(peak() / {USUAL_PEAK} - {factor}) < 0.01"
                       " && Math.abs(pitch() - 440) < 3")

    open_page(browser, url)
    browser.click("Clear")
    browser.type("New rate", "440 Hz")
    browser.click("Add")
    browser.click("Turn sound on")
    for percent in [100, 50, 200]:
        browser.set_loudness("440 Hz", percent)
        expect_height(percent / 100)
        if percent == 200:
            browser.click("× 2")
        browser.click("Add step")
    browser.click("Real time")
    browser.click("Copy link")
    link = browser.run("location.href")

    open_page(browser, f"{url}?afresh")
    open_page(browser, link)
    browser.click("Turn sound on")
    expect_height(2)
    browser.click("Present")
    expect_height(1)
    browser.press_space()
    expect_height(0.5)

    # The last step is at its own loudness long before it has glided up an octave.
    browser.run("window.heard = []; setInterval(() => heard.push([pitch(), peak()]), 50)")
    browser.press_space()
    browser.expect(f"heard.some(([hertz, high]) => hertz < 600 && high > 1.8 * {USUAL_PEAK})")
    browser.click("Leave")
    expect_height(2)


def start_playing(browser, url, phrases, speed="second"):
    open_page(browser, url)
    browser.click("Clear")
    for phrase in phrases:
        browser.type("New rate", phrase)
        browser.click("Add")
    browser.type("Time in each second", speed)
    browser.click("Set")
    browser.click("Turn sound on")


def near(measure, value):
    return f"Math.abs({measure} / {value} - 1) < 0.05"


def listen_to_a_unison(browser, url):
    one, both = near("peak()", 0.059), near("peak()", 0.117)

    def rewrite(phrase, new_phrase):
        browser.click(f"Edit {phrase}")
        browser.type("Rate of flute", new_phrase)
        browser.click("Save")

    start_playing(browser, url, ["fork: 3,520 Hz"])
    browser.expect(one)
    browser.click("Add step")
    browser.type("New rate", "flute: 3,520 Hz")
    browser.click("Add")
    browser.expect(both)
    browser.click("Add step")
    for away, back in [("Mute flute", "Unmute flute")] * 10 + [("Remove flute", "Undo")]:
        browser.click(away)
        browser.expect(one)
        browser.click(back)
        browser.expect(both)

    rewrite("flute: 3,520 Hz", "flute: 3,000 Hz")
    browser.expect(near("strength(3520)", 0.059))
    rewrite("flute: 3,000 Hz", "flute: 3,520 Hz")
    browser.expect(near("strength(3520)", 0.117))

    browser.click("Present")
    for _ in range(3):
        browser.expect(one)
        browser.click("Next step")
        browser.expect(both)
        browser.click("Previous step")


def listen_to_an_octave(browser, url):
    one, both = near("strength(440)", 0.063), near("strength(440)", 0.135)
    start_playing(browser, url, ["low: 220 Hz", "high: 440 Hz"], speed="50 seconds")
    browser.set_loudness("high", 50)
    browser.expect("Math.abs(pitch() - 11000) < 3")
    browser.click("Real time")
    for _ in range(4):
        browser.expect(both)
        browser.click("Mute high")
        browser.expect(one)
        browser.click("Unmute high")
    browser.expect(both)


def open_the_largest_talk(browser, url):
    # Each of these characters takes 12 bytes in an address.
    captions = [chr(0x1F600 + step) * 140 for step in range(12)]
    open_page(browser, url)
    for step, caption in enumerate(captions):
        browser.click("Clear")
        phrases = [f"{chr(0x1F400 + 8 * step + voice) * 94}: {voice + 1} Hz" for voice in range(8)]
        for phrase in phrases:
            browser.type("New rate", phrase)
            browser.click("Add")
            browser.set_loudness(phrase.split(":")[0], 400)
        browser.type("Caption", caption)
        browser.click("Add step")
    browser.expect(f"decodeURIComponent(location.hash).includes({caption!r})")
    link = browser.run("location.href")

    has_talk = f"texts('.step .caption') == {','.join(captions)!r}"
    has_last_step = (f"texts('.phrase') == {','.join(phrases)!r}"
                     f" && texts('.loudness :checked') == {','.join(['400%'] * 8)!r}")
    open_page(browser, f"{url}?afresh")
    open_page(browser, link)
    browser.expect(f"{has_talk} && {has_last_step}")

    # Here the link differs only after its "#", so the page isn't loaded again.
    open_page(browser, url)
    browser.run("window.isOld = true")
    browser.call("Page.navigate", url=link)
    browser.expect(f"{has_talk} && isOld")
    browser.click("Clear")
    browser.click("Open step 12")
    browser.expect(has_last_step)


def main():
    program = os.environ.get("CHROME_PATH") or shutil.which("chromium")
    if not program:
        with open(os.environ["SKIP_FILE"], "w") as reason:
            reason.write("Chromium wasn't found.")
        sys.exit(0)

    files = functools.partial(QuietFiles, directory=os.environ["SITE"])
    server = http.server.ThreadingHTTPServer(("127.0.0.1", 0), files)
    threading.Thread(target=server.serve_forever, daemon=True).start()
    with tempfile.TemporaryDirectory(ignore_cleanup_errors=True) as profile:
        browser = Browser(program, profile)
        try:
            url = f"http://127.0.0.1:{server.server_port}/"
            listen(browser, url)
            print("Trying a talk.", flush=True)
            listen_to_a_talk(browser, url)
            listen_to_loudness(browser, url)
            print("Trying voices that join in.", flush=True)
            listen_to_a_unison(browser, url)
            listen_to_an_octave(browser, url)
            open_the_largest_talk(browser, url)
            for name, turning in TURNINGS.items():
                print(f"Trying a slow device, with {name}.", flush=True)
                listen_while_turning(browser, url, turning)
            for name, breakage in BREAKAGES.items():
                print(f"Trying a browser where {name}.", flush=True)
                fail_to_start(browser, url, breakage)
            fail_to_start_on_a_slide(browser, url)
        finally:
            browser.close()


main()
