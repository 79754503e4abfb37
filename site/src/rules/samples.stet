// The sketches that a new visitor gets. Each shows a way in which a requirement can mean something
// other than what was intended.
import ./saved { SavedSketch, SavedTrace }
import ./sketch { Sketch }

const deadline = SavedSketch {
  title: "Deadline",
  note: "The second grant comes too late for A, but B can never complain. Drag that grant to the left and watch A recover.",
  trace: SavedTrace {
    length: 24,
    signals: [
      ("request", "..#......#...........#"),
      ("grant", ".....##.........##"),
    ],
  },
  requirements: [
    "always (request implies within 5 grant)",
    "always (request implies eventually grant)",
  ],
}

pub fn samples() -> List<Sketch> { [deadline].map(sample => read(sample)) }

fn read(sample: SavedSketch) -> Sketch { sample.read() else panic("a sample is misspelled") }
