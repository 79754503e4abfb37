/* A part's button, and the choices that it opens. */
.operator, .choice {
  flex: none;
  padding: 0.05rem 0.4rem;
  border: 1px solid color-mix(in srgb, var(--foreground) 22%, transparent);
  border-radius: 5px;
  background: var(--desk);
  font: 600 0.78rem/1.5 var(--mono);
  white-space: nowrap;
}

.operator { flex: initial; overflow-wrap: anywhere; white-space: normal; }
.operator::after { content: " ▾"; color: var(--muted-foreground); font-family: var(--font-sans); }
.operator:hover, .operator[aria-expanded=true], .choice:hover { border-color: var(--ink); background: var(--ink-wash); }
.leaf .operator { color: var(--ink); }

.picker { --popover-width: 20rem; font-size: 0.88rem; }
.picker h3 { margin: 0 0 0.25rem; color: var(--muted-foreground); font-size: 0.78rem; }
.choices { display: flex; flex-wrap: wrap; gap: 0.3rem; margin-bottom: 0.7rem; }
.choice { padding: 0.2rem 0.5rem; }
.rearrangements { margin: 0; }
.interval { display: flex; align-items: center; gap: 0.4rem; margin-bottom: 0.7rem; white-space: nowrap; }
.interval input { width: 4.4rem; }
