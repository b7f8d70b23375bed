// Plays whole games on the page, and compares every beat that reaches the speaker with a model.
import random
import test_tabs { BrowserTab, css, open_tab, wait }
import ./judge { Request }
import ./music { Beat, Layer, Note, Pitch, Voice, syllable }
import ./patterns { Pattern }
import ./scenes { Listener, text_of }
import ./singers { name_of }
import ./speaker { Speaker }

with test_tabs, Speaker = Listener {}

type Playback = waiting | playing | paused

// `grid` has a row for each singer, and a column for each beat. `elapsed` and `step` count from
// when the loop last started. `expected` has the voices and the delay of each call that the speaker
// should have had.
type Player {
  tab: BrowserTab,
  grid: List<List<Pitch?>> = List.filled(6, List<Pitch?>.filled(8, none)),
  round: Int = 0,
  erased: Int? = none,
  score: Int = 0,
  playback: Playback = :waiting,
  elapsed: Duration = 0s,
  step: Int = 0,
  expected: List<(List<Voice>, Duration)> = [],
}

// Returns none once the song is over.
fn Player.voices_due(self) -> List<Voice>? {
  var singers = [0, 1, 2, 3, 4, 5].filter(singer => singer != @erased)
  if @round == 6 {
    if @step / 8 > singers.size { return none }
    singers.truncate(@step / 8 + 1)
  }

  singers.filter_map(singer => @grid[singer][@step % 8].map(pitch => Voice { singer, pitch }))
}

// Returns what the speaker has sung, a call at a time.
fn Player.check_speaker(self) -> List<List<Voice>> {
  calls = Speaker.sing.calls
  for at, call in calls {
    expect (call.args.voices, call.args.delay) == @expected.get(at)
  }

  expect calls.size == @expected.size
  calls.map(call => call.args.voices)
}

// While the loop plays, a beat is due each half second.
fn Player.listen(edit self, time: Duration) {
  wait(time)
  @elapsed += time
  while @playback == :playing and 500ms * @step <= @elapsed {
    if @voices_due() is some(voices) {
      @expected.push((voices, 80ms))
    } else {
      @playback = :waiting
    }

    @step += 1
  }
}

fn Player.start_loop(edit self) {
  (@playback, @elapsed, @step) = (:playing, 0s, 0)
  @listen(0s)
}

fn Player.toggle(edit self) {
  if @playback == :playing {
    @tab.click("Pause")
    @playback = :paused
  } else {
    @tab.click("Listen")
    @start_loop()
  }
}

fn Player.reload(edit self) {
  before = text_of(@tab, ".note-card, .request")
  @tab.reload()
  @playback = :waiting
  expect text_of(@tab, ".note-card, .request") == before
}

// Picks up a card, from the hand or the board, and puts it on a beat.
fn Player.move_card(edit self, number: Int, beat: Beat) {
  name = text_of(@tab, "#card-{number} strong")
  pitch = ["do", "re", "mi", "fa", "so", "la"].find(name) else panic("a card shows a syllable")
  if text_of(@tab, "#card-{number} small").strip_prefix("on beat ")?.to_int() is some(home) {
    @grid[@round][home - 1] = none
  }

  @tab.click(scenes.card(number))
  if @playback != :paused { @expected.push(([Voice { singer: @round, pitch }], 0s)) }
  if @playback == :waiting { @start_loop() }
  @tab.click(scenes.beat(beat + 1))
  if @placed() < 4 or @grid[@round][beat] is not none { @grid[@round][beat] = pitch }
}

fn Player.placed(self) -> Int { @grid[@round].count(pitch => pitch is not none) }

fn Player.erase(edit self, singer: Int) {
  scenes.erase(@tab, name_of(singer))
  @erased = singer
}

// Writes down the layers from one turn of the loop, by ear.
fn Player.transcribe(edit self) -> List<Layer> {
  if @playback != :playing { @toggle() }
  @listen(4s)
  sung = @check_speaker()
  var layers = List.filled_by(6, singer => Layer { singer, notes: [] })
  for at, voices in sung[sung.size - 8..] {
    for voice in voices {
      layers[voice.singer].notes.push(Note { beat: (@step + at) % 8, pitch: voice.pitch })
    }
  }

  layers
}

fn Player.request(self) -> Request {
  title = text_of(@tab, ".request h2")
  pattern = Pattern.all.first_where(it => it.title == title) else panic("a request has a title")
  goal = text_of(@tab, "#progress").words().list()[2].to_int() else panic("a request has a goal")
  Request { pattern, goal }
}

fn Player.expect_board(self, layers: [Layer]) {
  for beat in 0..8 {
    names = music.voices_on(layers, beat).map(it => "{name_of(it.singer)} {syllable(it.pitch)}")
    expect @tab.name_of(scenes.beat(beat + 1)).replace(" clashing", "")
      == "Beat {beat + 1}: {if names.is_empty() { "silent" } else { names.join(", ") }}"
  }
}

// The board, the reckoning and the score all have to agree with what was just heard.
fn Player.record(edit self) {
  heard = @transcribe()
  @expect_board(heard)
  points = judge.judge(@request(), heard).tally().points()
  expect text_of(@tab, ".reckoning .sum dd") == "{points}"
  @tab.click(css("#record"))
  @round += 1
  @score += points
  expect text_of(@tab, "#score") == "Score {@score}"
  if @round == 6 { @start_loop() }
}

// Between moves, a player may pause, resume or reload, and then listens for a while.
fn Player.dawdle(edit self, edit rng: random.Rng) {
  match rng.below(8) {
    0 => @toggle()
    1 => @reload()
    else => {}
  }

  @listen(10ms * rng.below(150))
}

// Moves any card to any beat, which may replace a note or be refused.
fn Player.fiddle(edit self, edit rng: random.Rng) {
  @move_card(1 + rng.below(@tab.count(css(".note-card"))), rng.below(8))
  @dawdle(edit rng)
}

fn Player.finish_layer(edit self, edit rng: random.Rng) {
  while @placed() < 4 {
    number = [1, 2, 3, 4].first_where(it => @tab.count(css("#card-{it}.placed")) == 0)
      else panic("fewer than four cards are placed")
    @move_card(number, rng.below(8))
  }
}

// Each game has its erasure in a different round, and the last has none.
test "the speaker sings the layers that are scored, all through a game" {
  set_time_limit(5m)
  deal = each(1..=6)
  var rng = random.new(deal), player = Player { tab: open_tab("/?deal={deal}") }
  for round in 0..6 {
    request = player.request()
    for _ in 0..rng.below(4) { player.fiddle(edit rng) }
    if round == deal {
      player.erase(rng.below(round))
    } else if (round + deal) % 2 == 1 {
      player.tab.click("Gamble on a redraw")
    }

    player.dawdle(edit rng)
    player.finish_layer(edit rng)
    player.fiddle(edit rng)
    player.finish_layer(edit rng)
    expect player.request() == request
    player.record()
    player.dawdle(edit rng)
  }

  // The song is heard to its end, and then there's silence.
  if player.playback != :playing { player.toggle() }
  player.listen(40s)
  _ = player.check_speaker()
  expect player.tab.is_visible("Listen")
}
