/* The panels round the board. */
.aside { display: grid; gap: 0.75rem; }
.aside .panel { padding: 0.85rem 1rem; font-size: 0.88rem; outline: none; }

.why ol { margin: 0.75rem 0 0; padding: 0; list-style: none; }
.why li { position: relative; margin: 0; padding: 0 0 0.7rem 1.9rem; line-height: 1.35; }
.why li:not(:last-child) { background: linear-gradient(var(--border) 0 0) 0.62rem 0 / 2px 100% no-repeat; }

.why li::before {
  content: attr(data-mark);
  position: absolute;
  left: 0;
  display: grid;
  place-content: center;
  width: 1.35rem;
  height: 1.35rem;
  border-radius: 50%;
  background: var(--wash);
  color: var(--tone);
  font-size: 0.75rem;
  font-weight: 700;
}

.why button { display: block; text-align: start; white-space: normal; }
.why button:hover strong { text-decoration: underline; }
.why code { font-size: 0.8rem; }
.why strong { color: var(--tone); white-space: nowrap; }
.why p { margin: 0.1rem 0 0; color: var(--muted-foreground); }
.why .key { padding-top: 0.6rem; border-top: 1px solid var(--border); font-size: 0.8rem; }
.why mark { padding-inline: 0.2rem; border-radius: 3px; background: var(--marker); color: var(--foreground); }

.compare p { margin: 0.6rem 0 0.4rem; }

.examples { grid-column: 1; padding: 0.75rem 1rem; font-size: 0.88rem; outline: none; }
.examples > header { display: flex; flex-wrap: wrap; align-items: center; gap: 0.5rem; margin-bottom: 0.5rem; }
.examples > header button { margin-left: auto; }
.examples tr { --row-background: var(--paper); }
.examples th { background: var(--paper); }
.examples > p { margin: 0; }
.examples input { width: 100%; font-weight: 600; }
.examples select { width: 8rem; max-width: 100%; }
.outcome { display: inline-grid; justify-items: start; }
.outcome small { font-weight: 600; white-space: normal; }

/* On a narrower screen the rows are cards, which keep their labels in this padding. */
@media (width > 768px) {
  .examples :is(th, td):not(:first-child) { padding-inline-start: 0.3rem; }
  .examples :is(th, td):not(:last-child) { padding-inline-end: 0.3rem; }
}

.thumbnail { max-width: 100%; padding: 0.2rem 0.35rem; border: 1px solid var(--border); border-radius: 6px; }
.thumbnail:hover, .thumbnail[aria-pressed=true] { border-color: var(--ink); box-shadow: 0 0 0 1px var(--ink); }
.thumbnail svg { display: block; width: 8rem; max-width: 100%; fill: var(--ink); }
.thumbnail .baseline { opacity: 0.3; }
.thumbnail .repeated { fill: var(--loop-ink); opacity: 0.2; }
.thumbnail small { display: block; color: var(--loop-ink); font-size: 0.72rem; line-height: 1.3; text-align: end; }

.help { width: min(46rem, 94vw); max-width: none; font-size: 0.9rem; }
.help > header { display: flex; align-items: center; justify-content: space-between; }
.help > p { color: var(--muted-foreground); }
.terms { display: grid; grid-template-columns: minmax(8rem, 2fr) 4fr; align-items: baseline; gap: 0.45rem 1rem; }
.terms dt { display: flex; flex-wrap: wrap; justify-content: space-between; gap: 0 0.5rem; color: var(--foreground); }
.terms dd { margin: 0; }
