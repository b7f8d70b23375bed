# A Choir of Past Hands

A solo card game where every hand you play keeps singing. Over six rounds you build a choir on a loop of eight beats, and you end with a score and a song. The page synthesizes its own voices.

It's written in Stet, whose pages are experimental, and it has only been tried in Chromium.

    stet run --watch                  # serves it at http://127.0.0.1:8080
    stet prove --thorough
    stet test --thorough --scripts    # needs Chromium and Python
    stet release                      # writes the site to site/dist

## How to play

- **Place four of your five cards.** A card sets the note, and you choose its beat by clicking or dragging, or with the keys A S D F G and 1 to 8. A press that moves no more than 12 px is a click on where it began. Escape puts a picked card back where it was. To take a note back, choose its card twice or drag it off the board. A finger that starts on a note that you've placed this round, or on the little space round it, carries it in any direction, and a swipe up or down from anywhere else on the board scrolls. Record the four, and their singer repeats them from then on.
- **Meet the request,** such as rising pairs or three in unison. Each combination scores, whoever sings it, and enough of them earn 50 more. Beat 8 leads back to beat 1.
- **Mind the clashes.** Two notes a step apart on one beat can't be in any combination, and cost 10 in each round that they're heard. A round never scores below 0.
- **Sing for later rounds.** The set list has a pattern for each round: 10-point ones in the first three, and dearer ones after. A later entry counts the combinations that are sung now, with your placed cards. Choose it to see its description and price, and its combinations on the board, until you choose it again, record or reload. Only the open request earns points.
- **Gamble or erase.** From round 3 the dealer doesn't look at your cards, so they may not be enough. Once a round you can swap your unplaced cards for one fewer. Or instead, once a game, you can erase a layer for good. You keep its past points.
- **Ease a request.** Once a game you can lower the open request's goal by one, before or after placing cards. It can't be undone, and it leaves you the round's redraw or erasure. An eased request that's met earns the full 50. Its card and its line in the final results say "Eased", and later rounds ask for just what they would have anyway.

At the end you can save the song as a WAV file, or send a friend a link to the same cards and set list. Their goals and stand-ins may differ, since those depend on what they play. There's a daily deal too. The game and your best score are kept in the browser.

The page shows one message at a time, such as the latest round's result, on a line of its own.

### Goals and stand-ins

A goal is set when its round opens. It's fitted to what trial hands could add, and if they fall short, it's the lowest that's allowed. A goal is *allowed* if the recorded layers fall short of it, even after an erasure that can still happen. Combinations that you prepared score in full.

An eased goal has to be allowed too, so a request always needs a new note. A goal of 1 can't be eased, and nor can one that's just one above what the recorded layers sing, or would sing after an erasure that can still happen in this round. The button then says why, and you keep the easing. Once you've redrawn or erased, only the layers as they stand count.

A pattern is *due* once the dealer may ask for it: Rising pairs, Falling pairs and Leaps of faith from round 1, the other 10-point patterns from round 2, and the dearer ones from round 4.

A pattern is *in reach* if some four cards of the deck could meet an allowed goal. In round 2 they have to be from your own hand. With four cards placed, the next entry says "Out of reach if you record this" if its pattern wouldn't be. If you record anyway, that round takes a stand-in that's due, in reach, and neither listed nor asked for already. Its entry then shows the stand-in, and its card and the final results say what it replaced. If there's no such stand-in, the round keeps its listed pattern.

## Limits

- **A request can be out of reach of any cards,** but only if no stand-in is in reach. Its card then says "No cards can meet this as the choir stands." An easing or an erasure can clear that line, and an erasure can bring it on by removing notes that the request needed. A round that an earlier version dealt keeps its request, and shows the line if it's true.
- **A game that was saved before there were set lists** keeps its past and open requests. Its other rounds get a list that repeats none of them, so that may not be the deal's usual list. Its challenge then says that the link has a new one.
- **A note that's due within 80 ms of an erasure may finish,** and isn't scored.
- **A player can cheat by editing their own save.** It isn't checked that its cards came from its deal, that its past points were earned, or that it owns up to an easing.
- **A crash can undo the last five seconds of play.** An older move outlasts it, since the game is copied to the browser's files after each change, and the page shows nothing until it has checked that copy. If the browser refuses the copy, or takes ten seconds to open it, the page says "This device may not keep your latest moves." If there had been a crash too, what you play meanwhile gives way to the copy once it can be read.
- **A phone may start to scroll before a finger has gone 12 px.** A slip up or down on the board is then a scroll, and not a click.
- **A song counts as saved once the browser has been given its file.** The page can't tell if you then cancel the download.
- **A request that's already met can still be eased.** That spends the easing without a question, and earns nothing more.
- **"Start over?" discards whichever game is there when you agree,** even if another tab has changed games since it asked. Only a finished song that you haven't saved is kept.
- **The keys assume an English layout.** With a Russian one the letters pick no card, and with a French one the digits need Shift.
- **High contrast hides which beats would clash.** With forced colors, the places offered for a picked card all look alike, and your own notes differ from recorded ones only by their initial.

## The rules that it keeps

It's proved that starting a game, making a move and working out a beat's notes never crash. The other proofs assume that the code finishes, and those about the speaker and about discarding a song rest on Stet's experimental model of a page.

Three things are only tested, for every rule below: what the page draws, that a control makes the move that it names, and that a reload brings back the game as it was.

**A recorded layer repeats the same notes on the same beats until it's erased.**
- Proved: a recorded layer has exactly four notes on four different beats, and they're the cards that you placed. Each past singer who isn't erased has exactly one layer.
- Proved: no move changes the recorded layers, except to add the one that you placed or remove the one that you erase. Only one is ever erased, and it's never sung again.
- Proved: on every turn of the loop, the notes sent to the speaker for a beat are just those that the current game's layers have on it, each once, and no beat is skipped or repeated. The final song brings in one layer each turn.
- Only tested: the tempo, when the loop starts and stops, that the speaker turns those notes into sound, and that a beat's notes sound together.
- Notes are sent 80 ms early, so a move or a pause doesn't affect a beat that's due sooner than that. After a pause or a reload, the loop starts from beat 1. Browsers don't let it start by itself, so after a reload it's silent until you pick or drag a card, or press Listen. A note is synthesized when it's first needed, so on a slow device the first turn can drag.

**A song that you haven't saved is never discarded without your agreeing.** "Play again", "New game" and a friend's link ask first, and name it. Once it's been saved they don't, even after a reload or a crash. If the browser can't store the game, the page says so, and a reload then loses the song.
- Proved: if the page knows that the song is unsaved, those three go on only after a yes. "Save the song" marks it as saved only once a download has begun.
- The compiler checks that nothing else on the page can ask for a game to be discarded, or a song to be marked as saved.
- Only tested: that the page knows whether a song is unsaved, that storing a game never loses a song or marks it as saved, and that a song is kept if another tab finished it while you were being asked.
- Only tested: that the song, the best score and any other game outlast a crash, even if the browser reopens at a link.
- Only tested: the question's words, that it's the downloaded song that's marked, and that an unfinished game is asked about too.

**Scoring uses exactly the layers you hear.**
- Proved: a round is judged on the layers that the loop sings, which are the recorded ones and the one being placed. Every note of a counted combination is sung and doesn't clash. Every complete combination without a clash is counted once, and so is every clash.
- Proved: a round scores its combinations at the pattern's price, plus 50 if the request is met, less 10 for each clash, and never below 0. Another combination never lowers that, and another clash never raises it. The score rises by just those points, and past rounds' results never change.
- Only tested: each pattern's price, and that its combinations are the ones that the page describes, including those that run from beat 8 to beat 1.

**The dealer never offers a request that the existing layers already satisfy on their own.**
- Proved: at every point in a game, the recorded layers fall short of the open request, even after you ease it, or erase one that was spoiling the others. Unless you ease it, a request stays the same throughout its round, and no pattern is asked for twice.

**At most one request in a game is eased, by exactly one, and only when you ask.**
- Proved: an easing is accepted exactly when a round is open, the game hasn't had one, and the recorded layers would fall short of the lower goal, even after any erasure that's still allowed. It lowers that goal by one. No other move changes an open request, and none gives the easing back. A new game has one.
- Proved: it changes no card, no layer, no past result and nothing on the set list, and it leaves the redraw and the erasure as they were. The round is scored against the lower goal.
- Proved: later rounds are dealt just as they would have been, since no past goal affects them.
- Only tested: that a picked card stays picked, and that an older save has an easing.

**The set list is a promise.** A deal always begins with the same list, and a round asks for its listed pattern unless you were warned before recording that it would be out of reach.
- Proved: a new game's list has six different patterns. It begins with round 1's request, has 10-point patterns in rounds 2 and 3, and dearer ones after that. No move changes it.
- Proved: a round asks for its listed pattern whenever that's in reach. Otherwise it takes a stand-in that's due, in reach, and neither listed nor asked for already, and keeps its listed pattern only if there's none.
- Proved: the game has a warning exactly when four cards are placed and recording them would put the next listed pattern out of reach.
- Proved: an older save's list begins with its past and open requests, and the rest of it repeats none of them.
- Only tested: that a deal always has the same list and first request, so that a friend's link gets yours.
- Only tested: that lists vary, and that an older save's later rounds have the usual prices.

**Looking ahead changes nothing that's heard, saved or scored.**
- Only tested: a whole game with looking ahead has the same notes, saves and figures as one without.

**You're never asked for something that no cards could sing, unless no stand-in is left and the page says so.** A request is *singable* if some four cards of the deck, added to the recorded layers, would meet it.
- Proved: round 1 opens with a singable request, if there's any that it may make. A later round does unless its listed pattern and every possible stand-in are out of reach. With the same exception, your own cards can meet round 2's request.
- Proved: the search behind "No cards can meet this" says no exactly when the request isn't singable, even if it was until you erased a layer.
- Proved: the dealer offers no pattern before it's due, except that it may open with Held breaths if the hand that it's shown can meet none of round 1's three patterns.
- Only tested: how high the goals are, and that round 1's request is chosen for your own hand, which can always meet it.

**A move is accepted exactly when the rules allow it.**
- Proved: each round deals five cards from a deck with three of each note, and they depend only on the deal's number and the round. Placing and lifting cards never changes their notes, and only a fifth note is refused. A layer can be recorded exactly when it has four.
- Proved: a round allows one redraw or one erasure, and never both. Until it has had either, you can redraw if fewer than four cards are placed, and erase any past singer if nobody has been erased.
- Proved: a redraw leaves the placed cards on their beats, and swaps the rest for one fewer from the top of the deck. An erasure leaves your cards alone.

**A scroll, or a key whose button is disabled, moves no card, and a picked card stays picked.**
- Only tested: swipes from all over the board, touches that the browser takes over halfway, and every key with each card picked.

**A saved game is checked each time that it's loaded.** It's set aside, and the first screen opens with no message, if a singer's layer is missing or doubled, a layer isn't four notes on four beats, the hand has the wrong number of cards or two on a beat, there's too little left to redraw from, the request is met already, it has eased a round that's still to come, a goal or a count is too large for the loop, or its set list isn't six long or has a repeat or a pattern that isn't due in a round to come. The best score is kept if it can still be read.

The rest is only tested, including dragging, Escape and the sound.
- playthrough.tests plays six whole games on the page, with redraws, erasures, pauses and reloads. It compares every beat with a model, and each round's board and points with what was just heard.
- site/test/loudspeaker.py opens the built site in Chromium, and checks the singer and pitch of each note that reaches Web Audio, even if that's slow to start. It also checks their timing on a slow device, and that the sound starts whether you begin with a finger, the mouse or a key.
- crashing.tests plays random moves, takes the browser's text storage back to a random moment, and checks that the game reopens as it was left. site/test/crash.py kills Chromium five seconds after a move, and reopens it with files that are slow or refused too. No power cut has been tried.
- dragging.tests checks that random presses within 12 px, by mouse and by finger, do just what the keys do, and that a finger carries a note whichever way it sets off. Its touch screen is emulated.
- notice.tests checks at three screen sizes that a message is in view and covers nothing. It checks that a result is in a live region, but no real screen reader has been tried.
- room.tests checks at those sizes that the request, the set list, the board and the cards' names are in view together, and that none covers another, with an eased request too. Screen readers get a count in its entry's name, and the warning in a live region. On a phone under 800 px high, the choir goes below the Record button to make room.
- Other tests measure the pitch of every voice, and the notes in a saved song.

## The code

It's all in site/src.

| | |
|-|-|
| Rules, with no vars or views | music, patterns, judge, hand, reach, dealer, set_list, game, song, cues |
| Sound | voice, hall, speaker, conductor, wav, keepsake |
| State and input | session, backup, deals, dragging, keys, notice |
| Views | app, welcome, playing, finale, board, threads, cards, request_card, entries, diagram, choir, singers, favors, help |

It uses Stet's look, icons, dialogs, shortcuts and data table. It leaves out extra/gestures, which has its own limit for how far a click may slip. It leaves out toasts, which float over the page and stack up, since a small phone has no corner that's free. It leaves out extra/sortable, which reorders lists, since a card here lands on a fixed beat and replaces the one that's there. It leaves out tabs for the set list, since one tab is always selected, and choosing an entry again has to end the look. It also leaves out the shortcuts' help sheet, which would take sixteen rows to say what two sentences do, and tooltips, since the terms of a redraw, an erasure or an easing should show on a phone too. The game isn't in storage's `:unsent` area, which also outlasts a crash, since a page can't tell when that has been put back, and a link has to wait for it.
