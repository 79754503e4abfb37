@import "stet/look";
@import "./styles/frame.css";
@import "./styles/board.css";
@import "./styles/panels.css";
@import "./styles/picker.css";
@import "./styles/phone.css";
@import "./styles/forced_colors.css";

@palette { color: #3b4fc4; gray: warm }

:root {
  --font-size: 15px;
  --mono: ui-monospace, "SF Mono", "Cascadia Mono", Menlo, Consolas, monospace;
  --desk: light-dark(#f5f3ee, #151517);
  --paper: light-dark(#fff, #1f1f23);
  --grid: light-dark(#0000000f, #ffffff12);
  --ink: light-dark(#3b4fc4, #9fadff);
  --ink-wash: light-dark(#ccd4fb, #39437f);
  --loop-ink: light-dark(#7a3fb8, #cfa9ff);
  --loop-wash: light-dark(#7a3fb812, #cfa9ff14);
  --marker: light-dark(#fff1a8, #4a4018);
  --marker-edge: light-dark(#c99700, #f1c93b);
}

/* A verdict has a mark as well as a color, and an undecided one is hatched. */
.holds {
  --tone: light-dark(#0b603f, #a5efcd);
  --wash: light-dark(#b9e9d1, #1b5640);
}

.failed {
  --tone: light-dark(#9c1f27, #ffc4c2);
  --wash: light-dark(#fbcbc8, #732a2e);
}

.undecided {
  --tone: light-dark(#4b4f5c, #d5d7e0);
  --wash: repeating-linear-gradient(135deg, light-dark(#dddfe6, #41434e) 0 4px, light-dark(#eff0f4, #32333b) 4px 8px);
}

.verdict {
  padding: 0.15rem 0.65rem;
  border-radius: 1rem;
  background: var(--wash);
  color: var(--tone);
  font-size: 0.85rem;
  font-weight: 600;
  white-space: nowrap;
}

.verdict::before { content: attr(data-mark) " "; }

.app code { padding: 0; border: 0; background: none; font-family: var(--mono); }

/* A field that looks like plain text until it's wanted. */
.quiet { min-width: 0; min-height: 0; padding: 0.25rem 0.4rem; box-shadow: none; }
.quiet:not(:hover, :focus) { border-color: transparent; background: none; }
