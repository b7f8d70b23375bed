#!/usr/bin/env python3
"""Checks the last screen in a browser that refuses the clipboard, and can't make a sound file."""
import tempfile, time

from player import SONG, Player

REFUSALS = """
delete window.OfflineAudioContext;
Clipboard.prototype.writeText = () => Promise.reject(new DOMException("", "NotAllowedError"));
"""


def message_after(player, button):
    before = player.run("document.querySelector('.notice').textContent")
    player.click(button)
    player.wait_for(f"!['', {before!r}].includes(document.querySelector('.notice').textContent)")
    return player.text_of(".notice p")


def check_challenge(player):
    """The link is shown in its place, and outstays the five seconds that other messages get."""
    message = message_after(player, ".keepsakes button:nth-child(3)")
    assert message.startswith("Send them this link: http") and message.endswith("?deal=16"), message
    time.sleep(7)
    assert player.text_of(".notice") == message


def check_saving(player):
    """A song that couldn't be saved is still asked about."""
    message = message_after(player, ".keepsakes button:nth-child(2)")
    assert message == "This browser can't make a sound file.", message
    player.click(".keepsakes .primary")
    question = player.text_of("dialog")
    assert "Play again?" in question and SONG in question, question


with tempfile.TemporaryDirectory(ignore_cleanup_errors=True) as profile:
    player = Player(profile)
    try:
        player.visit("/?deal=16", REFUSALS)
        player.play(pause=0)
        player.expect_song()
        check_challenge(player)
        check_saving(player)
    finally:
        player.close()
