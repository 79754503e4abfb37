/* The board sets --ticks, --playhead and --loop, and each bar sets --from and --to. */
.board {
  --label-width: clamp(12rem, 23cqw, 18rem);
  --beyond-width: 3.2rem;
  --tick: calc(100% / var(--ticks));
  container-type: inline-size;
  isolation: isolate;
}

.strip { overflow: auto hidden; background: var(--paper); }
.strip:not(.board-scroll) { scrollbar-width: none; }
.rows { min-width: calc(var(--label-width) + var(--ticks) * 9px + var(--beyond-width)); }
#signals { border-bottom: 1px solid var(--border); }
#ruler .rows { padding-top: 0.6rem; }
#signals .rows, #requirements .rows { padding-bottom: 0.6rem; }

/* The ruler stays in sight, and the signals too if they fit. What gets the focus keeps clear of them. */
#ruler { position: sticky; top: 0; z-index: 3; }
.pins-signals #signals { position: sticky; top: var(--ruler-height); z-index: 2; }
#signals *, #requirements * { scroll-margin-top: var(--ruler-height); }
.pins-signals #requirements * { scroll-margin-top: calc(var(--ruler-height) + var(--signals-height)); }

/* The future gets whatever room a short trace leaves. */
.track {
  display: grid;
  grid-template-columns: var(--label-width) minmax(0, calc(var(--ticks) * 4rem)) minmax(var(--beyond-width), 1fr);
}

.track-label {
  position: sticky;
  left: 0;
  z-index: 1;
  display: flex;
  align-items: center;
  gap: 0.35rem;
  min-width: 0;
  padding-inline: 0.75rem 0.5rem;
  background: var(--paper);
}

.lane {
  position: relative;
  isolation: isolate;
  min-height: 1.85rem;
  background: linear-gradient(to right, var(--grid) 1px, transparent 0) 0 0 / var(--tick) 100%;
  cursor: pointer;
  outline-offset: -2px;
  touch-action: pan-y;
  user-select: none;
}

/* The playhead. */
.lane::after {
  content: "";
  position: absolute;
  inset: 0 auto 0 calc(var(--playhead) * var(--tick));
  box-sizing: border-box;
  width: var(--tick);
  border-inline: 1px solid color-mix(in srgb, var(--foreground) 55%, transparent);
  background: color-mix(in srgb, var(--foreground) 6%, transparent);
  pointer-events: none;
}

.bar {
  position: absolute;
  left: calc(var(--from) * var(--tick));
  width: calc((var(--to) - var(--from)) * var(--tick));
}

.highlight, .beyond.needed { background: var(--marker); box-shadow: inset 0 0 0 1.5px var(--marker-edge); }
.highlight { inset-block: 0; border-radius: 4px; }

.beyond {
  display: grid;
  place-items: center;
  border-left: 2px solid var(--muted-foreground);
  background: repeating-linear-gradient(135deg, var(--grid) 0 1px, transparent 1px 6px);
  font-weight: 700;
}

/* The ruler. */
.ruler { color: var(--muted-foreground); font-size: 0.75rem; font-variant-numeric: tabular-nums; }
.ruler .lane { display: flex; cursor: ew-resize; }
.ruler .lane span { display: flex; flex: 1; justify-content: center; align-items: center; min-width: 0; }
.ruler .beyond { font-weight: 400; }
.ruler.crowded .minor:not(.current) { color: transparent; }

@container (max-width: 50rem) {
  .ruler .minor:not(.current) { color: transparent; }
}

.ruler .current {
  z-index: 1;
  border-radius: 6px 6px 0 0;
  box-shadow: 0 0 0 2px var(--foreground);
  background: var(--foreground);
  color: var(--paper);
  font-weight: 700;
}

/* The ticks that repeat are bracketed on the ruler, and tinted on every track. */
.repeats .lane::before {
  content: "";
  position: absolute;
  inset: 0 0 0 calc(var(--loop) * var(--tick));
  z-index: -1;
  border-left: 2px dashed var(--loop-ink);
  background: var(--loop-wash);
}

.repeats .beyond { border-left: 2px dashed var(--loop-ink); background: none; }
.repeats .ruler .beyond { grid-row: span 2; padding-inline: 0.2rem; color: var(--loop-ink); font-weight: 600; line-height: 1.2; text-align: center; }
.loop-lane { position: relative; grid-column: 2; height: 1.5rem; cursor: ew-resize; outline-offset: -2px; touch-action: none; user-select: none; }
.loop { inset-block: 0 0.25rem; border-bottom: 2px solid var(--loop-ink); background: var(--loop-wash); }

.loop-marker {
  inset-block: 0 0.25rem;
  display: flex;
  justify-content: center;
  align-items: center;
  border-radius: 0 0 0 6px;
  background: var(--loop-ink);
  color: var(--paper);
}

.loop-marker svg { max-width: 100%; }

/* A signal is drawn as a waveform. */
.signal .lane { height: 2.9rem; }
.signal input { flex: 1; color: var(--ink); font-family: var(--mono); font-weight: 700; }
.signal .icon { color: var(--muted-foreground); }
.stretch { inset-block: 0.55rem; border-bottom: 2px solid var(--ink); }
.stretch.high { border: 2px solid var(--ink); border-bottom: 0; border-radius: 3px 3px 0 0; background: var(--ink-wash); }

/* A requirement and its parts. */
.requirement + .requirement { margin-top: 0.6rem; border-top: 1px solid var(--border); }

.requirement > header {
  position: sticky;
  left: 0;
  display: grid;
  grid-template-columns: auto minmax(0, 1fr) auto;
  align-items: center;
  gap: 0.2rem 0.5rem;
  width: 100cqw;
  padding: 0.5rem 0.75rem;
}

.requirement > header > input { font-family: var(--mono); }
.requirement .actions { grid-area: 1 / 3; display: flex; align-items: center; }
.requirement .actions .verdict { min-width: 9.5rem; margin-right: 0.3rem; text-align: center; }
.reading { grid-area: 2 / 2 / auto / -1; margin: 0; font-size: 0.8rem; }
.reading:not(.danger) { color: var(--muted-foreground); }

.letter {
  display: inline-grid;
  place-items: center;
  width: 1.6rem;
  height: 1.6rem;
  border: 1.5px solid var(--ink);
  border-radius: 6px;
  color: var(--ink);
  font-weight: 700;
}

.letter[aria-pressed=true] { background: var(--ink); color: var(--paper); }

.part .track-label { overflow: hidden; font-size: 0.82rem; }
.part .track-label.nested { padding-left: calc(0.35rem + min(var(--depth), 8) * 0.8rem); }
.part.selected .track-label { background: color-mix(in srgb, var(--ink) 9%, var(--paper)); box-shadow: inset 3px 0 var(--ink); }

.track-label.nested::before {
  content: "";
  flex: none;
  align-self: start;
  width: 0.45rem;
  height: 50%;
  margin-right: -0.3rem;
  border: solid var(--muted-foreground);
  border-width: 0 0 1px 1px;
  border-bottom-left-radius: 4px;
  opacity: 0.6;
}

.run {
  inset-block: 0.36rem;
  display: grid;
  place-content: center;
  border-radius: 3px;
  background: var(--wash);
  box-shadow: inset 0 0 0 1px color-mix(in srgb, var(--tone) 25%, transparent);
  color: var(--tone);
  font-size: 0.72rem;
  font-weight: 700;
}

.run::before { content: attr(data-mark); }

/* A signal that's false isn't a fault, so it's drawn as a small waveform and not in red. */
.leaf .run { border-radius: 0; box-shadow: none; }
.leaf .run::before { content: none; }
.leaf .holds { border: 1.5px solid var(--ink); border-bottom: 0; background: var(--ink-wash); }
.leaf .failed { border-bottom: 1.5px solid var(--ink); background: none; }

/* Drawing. The pointer's shape says what a press will do. */
.tools { display: flex; flex-wrap: wrap; align-items: center; gap: 0.4rem 0.8rem; padding: 0.55rem 0.75rem; border-bottom: 1px solid var(--border); }
.tools .hint { flex: 1 1 14rem; margin: 0; color: var(--muted-foreground); font-size: 0.82rem; }
.length, .repeat { display: flex; align-items: center; gap: 0.5rem; font-size: 0.82rem; }
.repeat { white-space: nowrap; }
.length input { width: 8rem; }
.length output { width: 3.8rem; white-space: nowrap; }

.signal .lane { cursor: crosshair; touch-action: none; }
.tool-split .signal .lane { cursor: col-resize; }
.tool-draw .high { cursor: grab; }
.tool-draw .high:hover { background: color-mix(in srgb, var(--ink) 20%, var(--ink-wash)); }

.tool-draw .high::before, .tool-draw .high::after {
  content: "";
  position: absolute;
  inset-block: 0;
  width: calc(50% / (var(--to) - var(--from)));
  cursor: ew-resize;
}

.tool-draw .high::before { left: -2px; translate: -50%; }
.tool-draw .high::after { right: -2px; translate: 50%; }
.stretch.cut { border-left: 2px dotted var(--ink); border-top-left-radius: 0; }
.stretch:has(+ .cut) { border-right: 0; border-top-right-radius: 0; }
