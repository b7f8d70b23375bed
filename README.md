# A Choir of Past Hands

This is a solo card game in which every hand that you play keeps singing. Over six rounds you build a choir on a loop of eight beats, and its old notes help or spoil your new ones. You end with a score and a song. It's a web page with no server, and it synthesizes its own voices.

## Start it

    stet run --watch

Open http://127.0.0.1:8080, turn your sound on, and choose "Begin" or "Today's deal". The game and your best score are kept in the browser.

## A first game

Open http://127.0.0.1:8080/?deal=16. Your cards are so, do, mi, re and mi, and the request is for two rising pairs.

The keys A, S, D, F and G pick a card, and 1 to 8 choose its beat. Type `a7 s1 d3 f2` without the spaces. That puts do, re and mi on the first three beats, which makes two rising pairs. Press Shift+R to record, and the page says "Request met. Alba joins the choir with 70 points."

Here's the whole game. Press Shift+R after each row's keys.

| Round | Request | Keys | Score afterward |
|-|-|-|-|
| 1 | Rising pairs | `a7 s1 d3 f2` | 70 |
| 2 | Sweet thirds | `a6 d3 f2 g4` | 140 |
| 3 | Leaps of faith | `a3 s7 d5 f8` | 180 |
| 4 | Cascades | `a1 s6 d8 g4` | 350 |
| 5 | Arches | `a5 d1 f3 g2` | 580 |
| 6 | Ladders | `a1 s6 f3 g7` | 810 |

Your song is "Anthem for Six Wistful Hands".

## How to play

### A round

Each round deals five cards from a deck with three of each note, from do up to la. Put four of them on four different beats, and record them as a *layer*. Its singer repeats those notes on those beats until you erase it.

The round's *request* names a pattern and a goal. Each place where the choir sings that pattern is a *combination*, whoever sings its notes, and beat 8 leads back to beat 1. Two notes a step apart on one beat *clash*, and can't be in any combination.

A round scores the pattern's price for each combination, and 50 more if there are enough to meet the goal. It loses 10 for each clash, old or new, but never scores below 0. Just the layers that you hear count, including the one that you're placing.

| Pattern | What to sing | Price | Due from round |
|-|-|-|-|
| Rising pairs | A note, and on the next beat one step higher | 10 | 1 |
| Falling pairs | A note, and on the next beat one step lower | 10 | 1 |
| Leaps of faith | A note, and on the next beat three or more steps higher | 10 | 1 |
| Held breaths | The same note on two beats in a row | 10 | 2 |
| Echoes | A note, and the same again two beats later | 10 | 2 |
| Sweet thirds | Two notes on one beat, two steps apart | 10 | 2 |
| Arches | Three beats in a row: a note, up one or two steps, and back | 15 | 4 |
| Ladders | Three beats in a row, each one step higher | 20 | 4 |
| Cascades | Three beats in a row, each one step lower | 20 | 4 |
| Full chords | Three different notes on one beat, no two a step apart | 25 | 4 |
| Three in unison | Three singers on the same note and beat | 25 | 4 |

### When your cards aren't enough

From round 3 the dealer doesn't look at your cards, so you have three remedies. A round allows a redraw or an erasure, but not both, and an easing leaves you that choice.

- **Redraw.** While fewer than four cards are placed, you can swap the rest for one fewer from the top of the deck.
- **Erase.** Once a game, you can silence a recorded layer for good. You keep its past points.
- **Ease.** Once a game, before or after placing cards, you can lower the open request's goal by one. That can't be undone. The request still earns its 50, and is marked "Eased" on its card and in the results. Later rounds ask for just what they would have anyway. If the lower goal isn't allowed (see "Goals and stand-ins"), the button says why, and you keep the easing.

### The set list

The set list has a different pattern for each round, with 10-point ones in the first three and dearer ones after. A later entry counts the combinations that are sung now, with your placed cards. They earn nothing until its round opens, and then score in full.

Choose a later entry to see its description and price, and its combinations on the board. That changes nothing that's heard, saved or scored, and ends when you choose it again, record or reload.

### The end

You can save the song as a WAV file. You can also send a friend a link to your deal, which has the same cards, set list and first request. Their later goals and stand-ins depend on what they play.

"Play again", "New game" and a link ask before discarding an unfinished game or an unsaved song, and name the song. They don't ask about a song that you've saved.

### Controls

Click a card and then a beat, drag it there, or use the keys. It replaces any card of yours on that beat, and a fifth note is refused. To take a note back, choose its card twice or drag it off the board. Escape puts a picked card back where it was, and P plays or pauses. The page shows one message at a time, on a line of its own.

A press that moves no more than 12 px is a click on where it began. A finger that starts on or just beside a note that you've placed this round carries it in any direction, and a swipe up or down from anywhere else on the board scrolls. A scroll, an easing or a key whose button is disabled moves no card, and leaves a picked one picked.

### Goals and stand-ins

A request always needs a new note. So a goal is *allowed* only if the recorded layers fall short of it, even after any erasure that can still happen in that round. A goal is set when its round opens, to suit what trial hands could add. If they fall short, it's the lowest that's allowed. Your own cards can always meet the first.

No pattern is asked for twice, or before it's due, except that a first hand that can't rise, fall or leap gets Held breaths.

A pattern is *in reach* if some four cards of the deck could meet an allowed goal. In round 2 they have to be from your own hand. A round asks for its listed pattern whenever that's in reach, with a goal that such cards could meet. If recording your four placed cards would leave the next pattern out of reach, its entry warns "Out of reach if you record this".

If you record anyway, that round takes a *stand-in* that's due, in reach, and neither listed nor asked for already. Its entry shows the stand-in, and its card and the results say what it replaced. If there's no such pattern, the round keeps its listed one, out of reach though it is.

A request's card says "No cards can meet this as the choir stands" whenever no four cards of the deck could. An easing or an erasure can clear that line, and an erasure can also bring it on.

## Limits

Stet's pages are experimental, and this one has been tried only in Chromium, with emulated touch. No real phone, screen reader or power cut has been tried.

**Saving**
- A crash can undo the last five seconds of play. Older moves outlast it, since the game is copied to the browser's files after each change, and the page shows nothing until it has checked that copy.
- If the browser refuses the copy, or takes ten seconds to open it, the page says "This device may not keep your latest moves." After a crash, what you play meanwhile gives way to the copy once that can be read.
- If the browser can't store the game at all, the page says so, and a reload loses it.
- A song counts as saved once the browser has been given its file, even if you cancel the download.
- "Start over?" discards whichever game is there when you agree, even if another tab has changed games since it asked. Only an unsaved song is kept.
- A game from an earlier version keeps its past and open requests, even one that no cards can meet. If it had no set list, it gets one that repeats none of them. Its challenge says so if the link's list would differ. If it's from before easing, it has an easing.
- A damaged save is set aside, and the first screen opens with no message. The best score is kept if it can be read. A save is damaged if:
  - a singer's layer is missing, doubled or not four notes on four beats;
  - its hand has the wrong number of cards, two on a beat or too little to redraw from;
  - its request is met already, a goal or a count is too large for the loop, or it has eased a round that's still to come; or
  - its set list isn't six long, or a round to come has a repeat or a pattern that isn't due.
- A player can cheat by editing a save, since nothing checks that its cards came from its deal, that its points were earned or that it owns up to an easing.

**Sound**
- Notes are sent 80 ms early, so a move or a pause doesn't affect a beat that's due sooner. An erased note may still finish, and isn't scored.
- After a pause or a reload, the loop starts from beat 1. Browsers keep it silent after a reload until you pick or drag a card, or press Listen.
- A note is synthesized when it's first needed, so on a slow device the first turn can drag.

**Controls**
- A request that's already met can still be eased. That spends the easing without a question, and earns nothing more.
- A phone may start to scroll before a finger has gone 12 px, so a slip up or down on the board can be a scroll.
- On a phone under 800 px high, the choir goes below the Record button to make room.
- The keys assume an English layout. With a Russian one the letters pick no card, and with a French one the digits need Shift.
- With forced colors, the places offered for a picked card don't show which would clash, and your own notes differ from recorded ones only by their initial.

## What's proved and what's only tested

    stet prove --thorough
    stet test --thorough --scripts    # needs Chromium and Python

It's proved that starting a game, making a move and working out a beat's notes never crash. The other proofs assume that the code finishes, and those on the speaker and on discarding a song rest on Stet's experimental model of a page.

**Moves and layers**
- It's proved that a move is accepted exactly when the rules allow it, and changes the cards and the goal just as they say. A round's cards depend only on the deal's number and the round. Each past singer who isn't erased has one layer, made of the cards that you placed, and only recording and the one erasure change the layers.
- It's only tested that a control makes the move that it names, that the page draws the game as it is, and that a reload or a crash brings it back, even if the browser reopens at a link.

**Sound**
- It's proved that each beat sends the speaker just the current layers' notes, each once, and that no beat is skipped or repeated. The song brings in one layer each turn.
- It's only tested that the loop starts, stops and keeps time, that a beat's notes sound together, and that the voices and the saved song have the right pitches.

**Scoring**
- It's proved that the layers that are sung are the ones that are scored, by the sum above, with every combination and clash counted once. Another combination never lowers a round's points, and another clash never raises them. The score rises by just those points, and past results never change.
- It's only tested that each pattern has the price and the shape in its table, and that looking ahead changes nothing.

**Goals**
- It's proved that the recorded layers always fall short of the open request, that a game has one easing, and that later rounds are dealt alike with or without it. Some cards of the deck can meet round 1's request, if they can meet any that it may make. The search behind "No cards can meet this" is exact.
- It's only tested how high the goals are, that the first is chosen for your own hand and can be met by it, and that a refused easing gives the right reason.

**The set list**
- It's proved that a new game's list is as described, and that no move changes it. Patterns come no earlier or more often than the rules say, and the rules on reach, warnings and stand-ins hold. An older save's list begins with its requests, and repeats none of them.
- It's only tested that a deal always has the same list and first request, that lists vary, and that an older save's later rounds have the usual prices.

**Unsaved songs**
- It's proved that a song that the page knows to be unsaved is discarded only after a yes, and that one is marked as saved only once a download has begun. The compiler checks that nothing else on the page can ask for either.
- It's only tested that the page knows which song is unsaved, even after a reload or a crash, and marks the right one. Tests also check the question's words, that an unfinished game is asked about, that storing a game never loses or marks a song, and that one is kept if another tab has just finished it.

A save is checked for damage each time that it's loaded. Everything else is only tested, including the controls and the first game above. These tests go furthest:

- playthrough.tests plays six whole games on the page, and compares every beat, board and score with a model.
- crashing.tests takes the browser's storage back to random moments, and site/test/crash.py really kills Chromium.
- dragging.tests and keys.tests try random presses, swipes and interrupted touches, and every key with each card picked.
- room.tests and notice.tests check at three screen sizes that the request, the set list, the board, the cards' names and a message are in view together, and that none covers another. Other tests check that results, counts and warnings are marked up for screen readers.
- site/test/loudspeaker.py checks the singer, pitch and timing of the notes that Web Audio gets, even on a slow device, whether you begin with a finger, the mouse or a key.

## The code

It's written in Stet, and `stet release` writes the site to site/dist. These files are in site/src.

| Job | Files |
|-|-|
| Rules, with no vars or views | music, patterns, judge, hand, search, dealer, set_list, game and its part dealing, song, cues |
| Sound | voice, hall, speaker, conductor, wav, keepsake |
| State | session, backup, deals, picking, moves, notice |
| Input | press, dragging, keys |
| Views | app, welcome, playing, finale, board, threads, cards, request_card, entries, diagram, choir, singers, remedies, help |
| Helpers and models for tests | notation, scenes, screens, saves, older_saves, brute_force, ear |

The page uses Stet's look, icons, dialogs, shortcuts and data table. It leaves out these parts:

- extra/gestures has its own limit for how far a click may slip.
- extra/sortable reorders lists, but a card here lands on a fixed beat and replaces the one that's there.
- Toasts float over the page and stack up, and a small phone has no free corner.
- Tabs always have one selected, but choosing a set list's entry again has to end the look.
- Tooltips would hide a remedy's terms on a phone.
- The shortcuts' help sheet would take sixteen rows to say what two sentences do.
- Storage's `:unsent` area also outlasts a crash, but a page can't tell when it has been put back, and a link has to wait for that.
