// The sketches that a new visitor gets. Each shows a way in which a requirement can mean something
// other than what was intended.
import ./saved { SavedExample, SavedSketch, SavedTrace }
import ./sketch { Sketch }
import ./verdict { Verdict }

const deadline = SavedSketch {
  title: "Deadline",
  note: "The second grant comes too late for A, but B can never complain. "
    + "Drag that grant two ticks to the left, and A stops failing.",
  trace: handshake("..#......#...........#..", ".....##.........##"),
  requirements: [
    "always (request implies within 5 grant)",
    "always (request implies eventually grant)",
  ],
  examples: [
    example("Just in time", :undecided, handshake("..#.........", ".......#")),
    example("One tick late", :failed, handshake("..#.........", "........#")),
  ],
}

pub fn samples() -> List<Sketch> { [deadline].map(sample => read(sample)) }

fn read(sample: SavedSketch) -> Sketch { sample.read() else panic("a sample is misspelled") }

fn example(name: Str, intended: Verdict, trace: SavedTrace) -> SavedExample {
  SavedExample { name, intended, trace }
}

// The trace is as long as the first picture.
fn handshake(request: Str, grant: Str) -> SavedTrace {
  SavedTrace { length: request.size, signals: [("request", request), ("grant", grant)] }
}
