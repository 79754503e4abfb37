// The sketch that's being worked on.
import ./rules/samples { samples }

pub var sketch = samples()[0]
