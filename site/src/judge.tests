import random
import ./notation { layers_of }

fn count(pattern: Pattern, lines: [Str]) -> Int { combinations(pattern, layers_of(lines)).size }

expect count(:rising, ["drm.sf.."]) == 2
expect count(:falling, ["drm.sf.."]) == 1
expect count(:leaps, ["dfdmdl.."]) == 2
expect count(:held, ["mmm.s.s."]) == 2
expect count(:echoes, ["mm..s.s."]) == 1
expect count(:thirds, ["d.d.f...", "m.f.l..."]) == 2
expect count(:ladders, ["drmf.lsf"]) == 2
expect count(:cascades, ["drmf.lsf"]) == 1
expect count(:arches, ["drdmdfd."]) == 2
expect count(:chords, ["d.d.....", "m.m.....", "s.m....."]) == 1
expect count(:unison, ["s.m.....", "s.m.....", "s.d.....", "s......."]) == 1

test "a combination can join two layers, and run over the end of the loop" {
  expect count(:rising, [".......d", "r......."]) == 1
}

test "doubling a combination doesn't count it twice" {
  expect count(:rising, ["dr......", "dr......"]) == 1
}

test "a clash spoils the combinations that use either of its notes, and costs points" {
  verdict = judge(Request { pattern: :rising, goal: 2 }, layers_of(["dr.fs.sl", ".m......"]))
  expect verdict.clashes == [Note { beat: 1, pitch: 1 }]
  expect (verdict.counted.size, verdict.spoiled.size) == (2, 1)
  expect verdict.tally().points() == 20 + 50 - 10
}

test "a missed request has no bonus, and a round never scores below nothing" {
  request = Request { pattern: :ladders, goal: 2 }
  expect judge(request, layers_of(["drm....."])).tally().points() == 20
  expect judge(request, layers_of(["d.......", "r......."])).tally().points() == 0
}

test "each pattern has its price" {
  prices = [10, 10, 10, 10, 10, 10, 20, 20, 15, 25, 25]
  for at, pattern in Pattern.all {
    tally = Tally { request: Request { pattern, goal: 2 }, combinations: 1, clashes: 0 }
    expect tally.points() == prices[at]
  }
}

// This model follows the words of `patterns.explain`, and shares no code with the judge.
fn slow_count(pattern: Pattern, layers: [Layer]) -> Int {
  notes = layers.flat_map(layer => layer.notes)
  var clean = List<Note>()
  for note in notes {
    clashes = notes.any(other => other.beat == note.beat and other.pitch - note.pitch is -1 | 1)
    if not clashes and not clean.has(note) { clean.push(note) }
  }

  if pattern == :unison {
    return clean.count(note => layers.count(layer => layer.notes.has(note)) >= 3)
  }

  clean.sum(a => {
    clean.sum(b => {
      if is_pair(pattern, step(a, b)) { return 1 }
      clean.count(c => is_trio(pattern, step(a, b), step(b, c)))
    })
  })
}

fn step(from: Note, to: Note) -> (Int, Int) {
  ((to.beat + 8 - from.beat) % 8, to.pitch - from.pitch)
}

fn is_pair(pattern: Pattern, move: (Int, Int)) -> Bool {
  match pattern {
    :rising => move == (1, 1)
    :falling => move == (1, -1)
    :leaps => move.0 == 1 and move.1 >= 3
    :held => move == (1, 0)
    :echoes => move == (2, 0)
    :thirds => move == (0, 2)
    else => false
  }
}

fn is_trio(pattern: Pattern, first: (Int, Int), second: (Int, Int)) -> Bool {
  match pattern {
    :ladders => first == (1, 1) and second == first
    :cascades => first == (1, -1) and second == first
    :arches => first.0 == 1 and 1 <= first.1 <= 2 and second == (1, -first.1)
    :chords => first.0 == 0 and second.0 == 0 and first.1 > 0 and second.1 > 0
    else => false
  }
}

test "every pattern is counted as its words say" (seed: u32) {
  var rng = random.new(seed)
  layers = List.filled_by(6, singer => {
    Layer {
      singer,
      notes: List.filled_by(4, _ => Note { beat: rng.below(8), pitch: rng.below(6) }),
    }
  })

  for pattern in Pattern.all {
    expect combinations(pattern, layers).size == slow_count(pattern, layers)
  }
}
