# Reviews

## 2027-01-08, at a3dc6c9

Two small bugs, both in taking a note off the board. I found no wrong score, unfair request or panic.

"S4" means press S, and then 4. A semicolon means record.

### Bugs

1. **A finger can't drag a note up or down off the board.**
   - Input: on a touch screen at 360 by 640 or 390 by 800, open deal 16 and put the do on beat 4. Put a finger on that note, and drag it down to its card.
   - Right: the do goes back to the hand, as it does with a mouse. README.md says "To take a note back, choose its card twice or drag it off the board", and on a phone the board is as wide as the screen.
   - Seen: the do stays on beat 4. Dragging it up scrolls the page instead. It does come off if the finger goes sideways first, or starts on the card.
2. **After a Shift+R that's refused, Escape doesn't put a picked note back.**
   - Input: deal 16, S4. Press 4 to pick the do up, then Shift+R, then Escape.
   - Right: the do is back on beat 4. Record is disabled, so its key should do nothing, and README.md says "Escape puts a picked card back where it was."
   - Seen: Shift+R records nothing, but drops the do into the hand, where Escape leaves it.

### For the owner to decide

README.md names all of these but the last two.

- **Easing is often refused just when you're one short.** My bots ended 272 rounds one short with the easing unspent, and it was refused in 213. Many of them played badly on purpose. Deal 51 opens that way, with a goal of 1. In deal 696347, G3 F4 S2 A7; F4 D7 G2 A3; S4 A7 F2 D8 shows "1 sung, 2 asked for", and is refused over an erasure that the player hasn't made. Allowing the second kind needn't break the spec's rule, if that erasure were then refused instead.
- **An erasure can make the request impossible, and the dialog doesn't say so.** Deal 16: A7 S1 D3 F2; A6 D3 F2 G4; A3 S7 D5 F8; A1 S6 D8 G4; and then erase Alba. The preview says 4 combinations, as it does for Clio. Only afterwards does the card say "No cards can meet this".
- **A download that's blocked counts as a saved song.** With downloads denied, "Save the song" and then "Play again" discards the song without a question, and there's no file.
- **A damaged save is set aside without a word.** With its last 20 characters cut off, a finished game opens on the first screen, and the best score is 0. The text is kept under "choir.unread".
- **"Start over?" can discard a game that it wasn't asked about.** Leave the question open, play two rounds of another deal in a second tab, and then agree. That game is gone. Only a finished song is protected from this.
- **A reload leaves the choir silent until you pick a card or press Listen.** Clicking Record or Ease doesn't start it, so a round can be scored unheard. A note that was picked up at the reload comes back in the hand, and not on its beat.

### What I tried

All of it was on the built site in Chromium, with emulated touch. I didn't listen to it, or use a real phone or a screen reader.

- 458 whole games by bots, with redraws, erasures, easings and reloads. After each move, the progress, points and set list's counts matched a separate judge. In 184 of them, so did the easing's button, and a separate search agreed with each warning and found cards for each request after round 1.
- 56 saves made by two earlier versions, opened and played to the end.
- Double clicks and taps on Record, Ease and the dialogs' buttons, keys behind a dialog, Caps Lock and modifiers.
- Two tabs, a frozen tab, Back, odd links, storage that's full or blocked, and no Web Audio.
- Saved songs, with six singers in unison too. Neither clips.
- Requests that no cards can meet. The page still opened within half a second.

In a scratch copy I planted four slips together, and all 184 claims still held. They drew the set list at random, marked a song as saved when its game ended, hid an unsaved song from the question, and replaced another tab's song. README.md had called all four ruled out by proof. The program has none of these slips.

## 2027-01-08, at bb6f3ed

A second look at the same code, in the places that the review above left. One more small bug, and again no wrong score, unfair request or panic. The two bugs above haven't been mended.

### Bugs

1. **Scrolling with a finger can take a note off the board.**
   - Input: on a touch screen at 360 by 640, 390 by 800 or 844 by 390, open deal 16, and put the do on beat 4 and the so on beat 6. Tap beat 4 to pick the do up. Then scroll the page, by a swipe upward that starts in beat 6's column.
   - Right: the page scrolls and the do stays picked, as it does if the swipe starts on an empty beat. A scroll isn't a move, and the player hasn't taken the do back in either of README.md's ways.
   - Seen: the page scrolls, and the do is in the hand, no longer picked. Tapping a beat says "Pick a card first, and then a beat", and Escape doesn't put it back. A card that was picked from the hand is let go too.

### For the owner to decide

README.md names only the last of these.

- **A browser crash can lose a finished song and the best score.** I played deal 16 to 810 in about 15 seconds, and killed Chromium. When that was up to 40 seconds after the end, it reopened in round 3 with 140, and no message. After 70 seconds, or an ordinary quit, nothing was lost. `stet doc storage -v` warns of that minute, and has a kind of storage that outlasts a crash.
- **The easing can be spent for nothing.** Deal 16: S1 F2 D3 G5 meets the request, for 70 points. "Ease the request" is still enabled, and one click spends it with no question. The round still scores 70. The ticket allows this.
- **A click that slips doesn't replace a note.** Deal 16: S4 A6, pick the mi, and click beat 6 while the mouse moves 5 px. That counts as dragging the so, which stays, and the mi is let go. A finger does it at 11 px.
- **The keys assume an English layout.** With a Russian one, the key in S's place picks no card. With a French one, the digits need Shift.
- **High contrast hides which beats would clash.** With forced colors, the places offered for a picked card all look alike, and your own notes differ from recorded ones only by their initial. The game can still be played.
- **On a slow device the first turn drags.** With the processor slowed six times and six singers, the first turn's beats were up to 0.75 s apart, in place of 0.5 s. The second turn was in time.

### What I tried

All but the last were on the released site in Chromium, with emulated touch, layouts and colors. I too had no real phone, screen reader or other browser, and measured the sound without hearing it.

- The sound itself. In six saved songs, three of them with an erasure, every note was on its beat, and stronger than any pitch that wasn't sung. So were the live loop's, before and after an erasure.
- Five minutes of the loop, with no drift and no pile of audio nodes. Audio at 8 to 192 kHz, and audio that's suspended during a round, which picking a card starts again.
- "Play again" while the song is still being saved. The file arrives, and the next song is still asked about.
- 42 saves from the three earliest versions, opened and played to the end. An old version left open in another tab can't overwrite an eased game, and says that it couldn't save.
- Double clicks and taps on "Erase a layer", where the dialog's red button opens under the pointer, and Enter held on nine buttons. None agreed to a question or spent a second favor, though a second tap counts once it's half a second later.
- Pinching the board, and a right click or Escape during a mouse's drag.
- Today's deal on each side of midnight in four time zones, with a leap day and a change of clocks. A challenge with and without a clipboard.
- 70 random games at the three promised sizes, with stand-ins, warnings, easings and looks ahead. The cards' names stayed in view, and no key took over a quarter of a second. At 320 by 568, at 375 by 553 and on a phone held sideways, you have to scroll to the cards.
- In a scratch test, 100,000 random deals and ten years of daily ones. The first hand could always meet its request, by brute force, and dealing twice gave the same set list.
