// The sketches that a new visitor gets. Each shows a way in which a requirement can mean something
// other than what was intended.
import ./saved { SavedExample, SavedSketch, SavedTrace }
import ./sketch { Sketch }
import ./verdict { Verdict }

const deadline = SavedSketch {
  title: "Deadline",
  note: "The second grant comes too late for A, but B can’t complain of a trace that ends. "
    + "Drag that grant two ticks to the left, and A stops failing.",
  trace: handshake("..#......#...........#..", ".....##.........##"),
  requirements: [
    "always (request implies within 5 grant)",
    "always (request implies eventually grant)",
  ],
  examples: [
    example("Just in time", :undecided, handshake("..#.........", ".......#")),
    example("One tick late", :failed, handshake("..#.........", "........#")),
  ],
}

const brackets = SavedSketch {
  title: "Brackets",
  note: "B is what A means without its brackets, and it holds though a request is ignored. "
    + "Press the letter B to see why.",
  trace: handshake("..#.....#.......", "....#"),
  requirements: [
    "always (request implies within 3 grant)",
    "always request implies within 3 grant",
  ],
  examples: [
    example("Still waiting", :undecided, handshake("###", "")),
    example("Ignored", :failed, handshake(".#......", "")),
  ],
}

const same_tick = SavedSketch {
  title: "Does now count?",
  note: "B lets a grant answer a request that’s made on the very same tick, and A doesn’t. "
    + "Drag the second grant one tick to the right, and they agree.",
  trace: handshake("..#.....#.......", "....#...#"),
  requirements: [
    "always (request implies within 1..3 grant)",
    "always (request implies within 3 grant)",
  ],
  examples: [
    example("A tick later", :undecided, handshake(".#......", "..#")),
    example("The same tick", :failed, handshake(".#......", ".#")),
  ],
}

const until = SavedSketch {
  title: "Until",
  note: "A request should be held until it’s granted, but B only checks the two ends. "
    + "Draw over the gap in request, and A holds too.",
  trace: handshake("####..####......", "..........##"),
  requirements: ["request until grant", "request and eventually grant"],
  examples: [
    example("Held", :holds, handshake("#####...", ".....#")),
    example("Withdrawn", :failed, handshake("##......", ".....#")),
  ],
}

const settling = SavedSketch {
  title: "Settling down",
  note: "A asks for a grant that stays on for four ticks. B has the same words in another order, "
    + "and accepts one that flickers. Stretch a pulse until A holds.",
  trace: handshake("#...............", "..##..#..##"),
  requirements: [
    "request implies within 6 throughout 3 grant",
    "request implies throughout 3 within 6 grant",
  ],
  examples: [
    example("Steady", :holds, handshake("#...........", "...####")),
    example("One blip", :failed, handshake("#...........", "....#")),
  ],
}

const again = SavedSketch {
  title: "Again and again",
  note: "A asks for a grant again and again, and B for one that stays on for good. No trace that ends "
    + "can tell them apart. Move the loop’s start to tick 12, and both fail.",
  trace: repeating(8, handshake("#.......#.......", "..##......##")),
  requirements: ["always eventually grant", "eventually always grant"],
  examples: [
    example("Blinking", :holds, repeating(0, handshake("#...", "..##"))),
    example("Just once", :failed, repeating(4, handshake("#.....", "..##"))),
  ],
}

pub fn samples() -> List<Sketch> {
  [deadline, brackets, same_tick, until, settling, again].map(sample => read(sample))
}

pub fn blank() -> Sketch {
  read(SavedSketch {
    title: "Untitled",
    trace: handshake(".".repeat(24), ""),
    requirements: ["eventually grant"],
  })
}

fn read(sample: SavedSketch) -> Sketch { sample.read() else panic("a sample is misspelled") }

fn example(name: Str, intended: Verdict, trace: SavedTrace) -> SavedExample {
  SavedExample { name, intended, trace }
}

// The trace is as long as the first picture.
fn handshake(request: Str, grant: Str) -> SavedTrace {
  SavedTrace { length: request.size, signals: [("request", request), ("grant", grant)] }
}

fn repeating(start: Int, trace: SavedTrace) -> SavedTrace {
  SavedTrace { ..trace, loop_start: start }
}
