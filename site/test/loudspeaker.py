#!/usr/bin/env python3
"""Opens the built site in Chromium, and checks the notes that it hands to Web Audio.

The page tests listen at the Speaker port, so this covers the stretch from there on.
"""
import copy, json, tempfile, time

from chromium import SAVE, Browser

# Notes each sound that's started, as its singer (by where they stand) and its strongest pitch.
# `leads` has how far ahead of the audio's clock the page put each one, and `onsets` when it sounds.
EAR = """
window.heard = [];
window.leads = [];
window.onsets = [];
const source = AudioBufferSourceNode.prototype, { connect, start } = source;
source.connect = function (panner) {
  this.singer = "ABCDEF"[Math.round((panner.pan.value + 0.5) * 5)];
  return connect.call(this, panner);
};
source.start = function (time) {
  const levels = [246.9, 277.2, 311.1, 329.6, 370.0, 415.3].map(hertz => {
    let across = 0, up = 0;
    this.buffer.getChannelData(0).forEach((sample, at) => {
      const angle = 2 * Math.PI * hertz * at / this.buffer.sampleRate;
      across += sample * Math.cos(angle);
      up += sample * Math.sin(angle);
    });
    return Math.hypot(across, up);
  });
  heard.push(this.singer + "drmfsl"[levels.indexOf(Math.max(...levels))]);
  leads.push(time - this.context.currentTime);
  onsets.push(Math.max(time, this.context.currentTime));
  window.audio = this.context;
  start.call(this, time);
};
"""

# Stops the audio's clock, so that `leads` doesn't depend on the machine's speed. While `isHeld` is
# set, the audio says that it hasn't started, as on a device that's slow to wake.
STILL_CLOCK = """
window.isHeld = false;
Object.defineProperty(AudioContext.prototype, "currentTime", { get: () => 1000 });
Object.defineProperty(AudioContext.prototype, "state", {
  get: () => isHeld ? "suspended" : "running",
});
"""

# Makes each note take `cost` ms to synthesize, by moving the page's clock and the audio's on. No
# other time passes while the page's code runs, so the results don't depend on the machine's speed.
SLOW_DEVICE = """
const realNow = performance.now.bind(performance), { copyToChannel } = AudioBuffer.prototype;
let spent = 0, frozen = null;
performance.now = () => {
  if (frozen === null) {
    frozen = realNow();
    queueMicrotask(() => frozen = null);
  }
  return frozen + spent;
};
AudioBuffer.prototype.copyToChannel = function (...args) {
  spent += cost;
  copyToChannel.apply(this, args);
};
Object.defineProperty(AudioContext.prototype, "currentTime", { get: () => performance.now() / 1000 });
Object.defineProperty(AudioContext.prototype, "state", { get: () => "running" });
"""


def layer(singer, line):
    notes = [{"beat": at, "pitch": "drmfsl".index(it)} for at, it in enumerate(line) if it != "."]
    return {"singer": singer, "notes": notes}


PAST_ROUND = {"request": {"pattern": "leaps", "goal": 2}, "combinations": 2, "clashes": 0}
GAME = {
    "deal": 1,
    "layers": [layer(0, "dr..fs.."), layer(1, "s..d.l.l")],
    "tallies": [PAST_ROUND, PAST_ROUND],
    "round": {
        "singer": 2,
        "request": {"pattern": "rising", "goal": 3},
        "hand": {"cards": [{"pitch": 2}] * 5, "stock": [3] * 4},
        "favor": "unused",
    },
}
ONE_TURN = "Ad Bs Ar Bd Af As Bl Bl".split()


class Tab(Browser):
    def open(self, fakes="", game=GAME):
        """Opens the saved game in a new tab, which nobody has touched, in place of the last."""
        saved = json.dumps(json.dumps({"game": game}))
        self.visit("/", f"{EAR} {fakes} {SAVE} = {saved};")
        self.wait_for("document.querySelector('#play')")

    def middle_of(self, selector):
        box = self.run(f"document.querySelector('{selector}').getBoundingClientRect().toJSON()")
        return {"x": box["x"] + box["width"] / 2, "y": box["y"] + box["height"] / 2}

    def touch(self, first, *others):
        """Puts a finger on one element, moves it slowly to each of the others, and lifts it."""
        self.call("Input.dispatchTouchEvent", type="touchStart", touchPoints=[self.middle_of(first)])
        for selector in others:
            point = self.middle_of(selector)
            self.call("Input.dispatchTouchEvent", type="touchMove", touchPoints=[point])
            time.sleep(0.7)
        self.call("Input.dispatchTouchEvent", type="touchEnd", touchPoints=[])

    def mouse(self, first, *others):
        """The same with the mouse."""
        steps = [("mousePressed", first), *(("mouseMoved", it) for it in others)]
        for kind, selector in [*steps, ("mouseReleased", steps[-1][1])]:
            point = self.middle_of(selector)
            self.call("Input.dispatchMouseEvent", type=kind, button="left", clickCount=1, **point)


def check_notes(tab):
    tab.open(STILL_CLOCK)

    # Every voice of the loop is sounded, a little ahead of its beat.
    tab.click("#play")
    tab.wait_for("heard.length >= 16")
    heard, leads = tab.run("[heard, leads]")
    assert heard[:16] == ONE_TURN * 2, heard
    assert min(leads) >= 0 and 0 < max(leads) < 0.1, leads

    # If the audio is slow to start after a reload, the picked card and the first beat wait for it.
    # Later beats don't pile up.
    tab.call("Page.reload")
    tab.wait_for("heard.length == 0")
    tab.run("isHeld = true")
    tab.click("#card-1")
    tab.wait_for("document.querySelector('.now:not(.beat-1)')")
    heard = tab.run("heard")
    assert heard == ["Cm", "Ad", "Bs"], heard
    tab.run("isHeld = false")
    tab.wait_for(f"heard.join(' ').includes('{' '.join(ONE_TURN)}')")


def check_starting(tab):
    """However the player begins, the loop is really sounded, from its first beat.

    A browser is silent until it's clicked or a key is pressed, and a finger's move is neither.
    """
    game = copy.deepcopy(GAME)
    game["round"]["hand"]["cards"][4] = {"pitch": 2, "beat": 4}
    paths = [["#play"], ["#card-1"], [".beat-5"], ["#card-1", ".beat-7"], [".beat-5", ".beat-7"]]
    ways = [(way, path) for way in [tab.touch, tab.mouse] for path in paths]
    ways += [(tab.press, [key]) for key in "pa5"]
    for way, path in ways:
        print("starting by", way.__name__, *path, flush=True)
        tab.open(game=game)
        way(*path)
        tab.wait_for("heard.includes('Ar') && audio.state == 'running'")
        heard = [note for note in tab.run("heard") if note != "Cm"]
        assert heard[:2] == ONE_TURN[:2], heard


def check_slow_device(tab):
    """However slow the device, a beat's notes sound together, and no beat crowds the one before."""
    beats = [0, 0, 1, 3, 4, 5, 5, 7, 8, 8]
    for cost in [30, 300]:
        tab.open(f"window.cost = {cost}; {SLOW_DEVICE}")
        tab.click("#play")
        tab.wait_for("heard.length >= 10")
        heard, leads, onsets = tab.run("[heard, leads, onsets]")
        assert heard[:10] == ONE_TURN + ONE_TURN[:2], heard
        for at in range(1, 10):
            gap, beats_apart = round(onsets[at] - onsets[at - 1], 2), beats[at] - beats[at - 1]
            is_right = gap >= beats_apart / 2 if beats_apart else gap == 0
            assert is_right, f"{heard[at]} came {gap} s after {heard[at - 1]}, {beats_apart} beats on"
        assert min(leads) >= 0, leads


with tempfile.TemporaryDirectory(ignore_cleanup_errors=True) as profile:
    tab = Tab(profile)
    try:
        check_notes(tab)
        check_starting(tab)
        check_slow_device(tab)
    finally:
        tab.close()
