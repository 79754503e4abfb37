/* Forced colors would take away the board's fills and shadows, so it's drawn in the system's own. */
@media (forced-colors: active) {
  .bar, .beyond.needed, .ruler .lane span, .why mark { forced-color-adjust: none; }

  .board, .why mark {
    --foreground: CanvasText;
    --muted-foreground: CanvasText;
    --paper: Canvas;
    --ink: CanvasText;
    --ink-wash: transparent;
    --loop-ink: CanvasText;
    --loop-wash: transparent;
    --marker: color-mix(in srgb, Highlight 35%, Canvas);
    --marker-edge: Highlight;
    color: CanvasText;
  }

  .highlight { border-block: 3px solid Highlight; border-radius: 0; box-shadow: none; }

  /* A bar that holds is hollow, one that fails is solid, and one that's undecided is dashed. */
  .part:not(.leaf) .run { border: 2px solid CanvasText; background: Canvas; box-shadow: none; color: CanvasText; }
  .part:not(.leaf) .run.failed { background: CanvasText; color: Canvas; }
  .part:not(.leaf) .run.undecided { border-block-style: dashed; }
}
