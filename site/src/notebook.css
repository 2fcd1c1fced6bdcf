.notebook {
  display: flex;
  flex-direction: column;
  gap: 1rem;
  padding: 1.1rem;
  border: 1px solid var(--border);
  border-radius: 1rem;
  background: var(--card);
}

.title { display: flex; align-items: center; justify-content: space-between; margin-bottom: -0.7rem; }
h2 { margin: 0; font-size: 1.2rem; }

.progress { gap: 0.3rem; color: var(--muted-foreground); font-size: 0.85rem; }
progress { width: 100%; }

.entry { display: flex; flex: 1; flex-direction: column; gap: 0.8rem; min-height: 0; outline: none; }
.entry :global(h3) { margin: 0 0 0.4rem; font-size: 1.3rem; }
.entry :global(p) { margin-bottom: 0; }
.arrival { display: flex; align-items: center; gap: 0.7rem; }

.rejection { display: grid; gap: 0.8rem; scroll-margin: 1.2rem 0 0.5rem; }

.choices { display: grid; gap: 0.4rem; margin: 0; padding: 0; list-style: none; }
.choices li { margin: 0; }
.choices button { justify-content: start; gap: 0.7rem; width: 100%; height: auto; padding: 0.45rem 0.6rem; text-align: start; white-space: normal; }
.choices small { display: block; color: var(--muted-foreground); font-weight: 400; }

/* Only the name is struck through, and nothing is dimmed, so the clues are as easy to read as ever. */
.crossed-out { flex-wrap: wrap; }
.choices .crossed-out { row-gap: 0.3rem; }
.crossed-out > span:has(.way) { flex: 1; }
.crossed-out .way { text-decoration: line-through var(--yarn) 1.5px; }
.reason { flex-basis: 100%; font-size: 0.85rem; font-weight: 400; line-height: 1.3; }

.tools { display: grid; grid-template-columns: repeat(3, auto); column-gap: 0.4rem; }
.tools button { padding-inline: 0.5rem; }
.offer { grid-column: 1 / -1; grid-row: 2; }
.offer button { width: 100%; margin-top: 0.4rem; }

.entry :global(.kicker) { margin: 0; color: var(--primary-text); font-size: 0.85rem; font-weight: 600; }

.choices kbd { margin-left: auto; }
.entry p + p { margin-top: 0.5rem; }

.trail { display: flex; flex-wrap: wrap; margin: auto 0 0; padding: 0; font-size: 0.85rem; list-style: none; }
.trail li { margin: 0; }
.trail li:not(:last-child)::after { content: "›"; margin-inline: 0.3rem; color: var(--muted-foreground); }
.trail button { font-size: inherit; }
