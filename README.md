# A Choir of Past Hands

A solo card game where every hand you play keeps singing. Over six rounds you build a choir on a loop of eight beats, and you end with a score and a song. The page synthesizes its own voices.

It's written in Stet, whose pages are experimental, and it has only been tried in Chromium.

    stet run --watch                  # serves it at http://127.0.0.1:8080
    stet prove --thorough
    stet test --thorough --scripts    # needs Chromium
    stet release                      # writes the site to site/dist

## How to play

- **Place four of your five cards.** A card sets the note, and you choose its beat by clicking or dragging, or with the keys A S D F G and 1 to 8. Record them, and their singer repeats them from then on.
- **Meet the request,** such as rising pairs or three in unison. Each combination scores, whoever sings it, and enough of them earn 50 more. Beat 8 leads back to beat 1.
- **Mind the clashes.** Two notes a step apart on one beat can't be in any combination, and cost 10 in each round that they're heard. A round never scores below 0.
- **Gamble or erase.** From round 3 the dealer doesn't look at your cards, so they may not be enough. Once a round you can swap your unplaced cards for one fewer. Or instead, once a game, you can erase a layer for good. You keep its past points.

At the end you can save the song as a WAV file, or send a friend a link to the same cards. Their requests may differ, since those depend on what they play. There's a daily deal too. The game and your best score are kept in the browser.

## The rules that it keeps

The proofs are about calls that return, so they don't rule out a panic.

**A recorded layer repeats the same notes on the same beats until it's erased.**
- Proved: no move changes the recorded layers, except to add the one that you placed or remove the one that you erase. Only one is ever erased, and it never comes back. The notes worked out for a beat are just those that the layers have on it.
- Only tested: that those notes reach the speaker on every turn of the loop.

**Scoring uses exactly the layers you hear.**
- Proved: a round is judged on the recorded layers and the one being placed, and never on an erased one. Every note of a counted combination is sung and doesn't clash, and every complete combination without a clash is counted. Past rounds' results never change.
- Only tested: that the board and the speaker are given those same layers, that clashes and complete patterns are what the page's words say (against a separate model), and the sums that turn counts into points.

**The dealer never offers a request that the existing layers already satisfy on their own.**
- Proved: at every point in a game, the recorded layers fall short of the open request, even after you erase one that was spoiling the others.
- Only tested: that a saved game which breaks this isn't loaded, and that no pattern is asked for twice. Nothing promises that a request can be met.

The rest is only tested, including the redraw, dragging, the figures on the page, and the sound. Tests measure the pitch of every voice, and the notes in a saved song.

## The code

It's all in site/src.

| | |
|-|-|
| Rules, with no vars or views | music, patterns, judge, hand, dealer, game, song |
| Sound | voice, hall, speaker, conductor, wav, keepsake |
| State and input | session, deals, dragging, keys |
| Views | app, welcome, playing, finale, board, threads, cards, request_card, choir, singers, favors, help |

It uses Stet's look, icons, dialogs, toasts, shortcuts, gestures and data table. It leaves out extra/sortable, which reorders lists, since a card here lands on a fixed beat and replaces the one that's there. It also leaves out the shortcuts' help sheet, which would take sixteen rows to say what two sentences do, and tooltips, since the terms of a redraw or an erasure should show on a phone too.
