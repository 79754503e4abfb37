/* On a phone, each track's label goes above it, so that the ticks get the whole width. */
@media (max-width: 640px) {
  .masthead h1 { flex: 1; font-size: 0.95rem; line-height: 1.15; }
  .masthead button { padding-inline: 0.4rem; }
  .about { grid-template-columns: minmax(0, 1fr) auto; }
  .about textarea { grid-area: 2 / 1 / auto / -1; }

  .board { --label-width: 0.5rem; --beyond-width: 2.4rem; }
  .track-label { grid-column: 1 / -1; width: 100cqw; padding-block: 0.2rem 0.1rem; }
  .ruler .track-label { display: none; }
  .lane { grid-column: 2; }

  .requirement > header > input { grid-area: 2 / 1 / auto / -1; font-size: 0.85rem; }
  .reading { grid-area: 3 / 1 / auto / -1; }
}
