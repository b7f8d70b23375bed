"""Plays a whole game in Chromium, for the scripts beside this file."""
import time

from chromium import Browser

# The keys of `anthem` in notation.tests, which is a whole game of deal 16. "R" records.
GAME = "a7s1d3f2R a6d3f2g4R a3s7d5f8R a1s6d8g4R a5d1f3g2R a1s6f3g7R".replace(" ", "")
SONG = "Anthem for Six Wistful Hands"


class Player(Browser):
    def text_of(self, selector):
        self.wait_for(f"document.querySelector('{selector}')")
        return self.run(f"document.querySelector('{selector}').textContent")

    def play(self, pause):
        self.text_of("#round")
        for key in GAME:
            time.sleep(pause)
            self.press(key)

    def expect_song(self):
        assert self.text_of("#score") == "Score 810", self.text_of(".standing")
        assert self.text_of("#final-score") == "810"
        assert self.text_of("#best") == "Your best is 810."
