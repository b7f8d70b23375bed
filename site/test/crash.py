#!/usr/bin/env python3
"""Kills Chromium five seconds after a move, and checks that the game reopens as it was left."""
import contextlib, shutil, tempfile, time

from chromium import SAVE
from player import SONG, Player

AT_RISK = "This device may not keep your latest moves."

# The browser's files, which are in IndexedDB, open only once `areFilesHeld` has been cleared.
HELD_FILES = """
window.areFilesHeld = true;
const { open } = IDBFactory.prototype;
IDBFactory.prototype.open = function (...args) {
  const request = open.apply(this, args);
  request.addEventListener("success", event => {
    if (!areFilesHeld) return;
    event.stopImmediatePropagation();
    setTimeout(() => request.dispatchEvent(new Event("success")), 50);
  });
  return request;
};
"""
REFUSED_FILES = "IDBFactory.prototype.open = () => { throw new DOMException('', 'SecurityError') };"


@contextlib.contextmanager
def open_until_killed(profile, address, script=""):
    player = Player(profile)
    try:
        player.visit(address, script)
        yield player
    finally:
        player.kill()


with tempfile.TemporaryDirectory(ignore_cleanup_errors=True) as folder:
    profile, twin = f"{folder}/profile", f"{folder}/twin"

    # Chromium writes its text storage five seconds after the first change, and then much less often.
    # At this pace, that first write is in the middle of the game.
    with open_until_killed(profile, "/?deal=16") as player:
        player.play(pause=0.15)
        player.expect_song()
        time.sleep(5)
    shutil.copytree(profile, twin, symlinks=True)

    # If the backup is refused or never comes, the page opens and says so, and leaves it alone.
    for script in [REFUSED_FILES, HELD_FILES]:
        with open_until_killed(twin, "/", script) as player:
            assert player.text_of(".notice p") == AT_RISK
            player.text_of("main")
            player.run("areFilesHeld = false")
            time.sleep(0.5)

    # If it's only slow, no key or link gets at the round that the crash went back to.
    with open_until_killed(twin, "/?deal=60", HELD_FILES) as player:
        player.wait_for("window.areFilesHeld && document.readyState == 'complete'")
        saved = player.run(SAVE)
        for key in "a1s2d3f4R":
            player.press(key)
        assert player.run(SAVE) == saved
        assert player.run("document.querySelectorAll('button').length") == 0
        player.run("areFilesHeld = false")
        question = player.text_of("dialog")
        assert "Play the cards in this link?" in question and SONG in question, question
        assert player.text_of("dialog button:not(.danger)") == "Keep my song"
        player.click("dialog button:not(.danger)")
        player.wait_for("!document.querySelector('dialog')")
        player.expect_song()

    with open_until_killed(profile, "/") as player:
        player.expect_song()
        player.click(".keepsakes .primary")
        assert SONG in player.text_of("dialog")
        player.click("dialog .danger")
        player.text_of("#round")
        new_game = player.text_of("main")
        time.sleep(5)

    with open_until_killed(profile, "/") as player:
        assert player.text_of("main") == new_game, player.text_of("main")
        assert player.run(f"JSON.parse({SAVE}).best_score") == 810
