/* Where everything goes, on every kind of screen. No other file tests a screen's size or shape.
   The sheets in src/ give each part its look, and a rule here begins with a class of the page's so
   as to outweigh theirs. */

/* ---- The notebook beside the board ---- */

/* The whole board fits under the header. If it can still be 34rem tall, the legend fits under that
   too, and the two take 12rem between them. */
.page {
  /* --top, the title's two lines (2.09 and 1.25) and the header's margin (0.75), rounded up. */
  --header-room: 4.85rem;
  --board-height: min(100dvh - var(--header-room), max(34rem, 100dvh - 12rem));
  --notebook-width: 20.5rem;
  --top: 0.75rem;
  --side: max(1rem, (100vw - var(--board-height) * 1.5 - var(--notebook-width) - 1rem) / 2);
  padding: var(--top) var(--side) 1rem;

  /* Undo mustn't move as the notebook grows and shrinks. So a scrollbar takes its width from the
     padding, and the browser doesn't scroll to keep some other part in its place. */
  padding-right: calc(var(--side) - (100vw - 100%));
  overflow-anchor: none;
}

.page main { display: grid; grid-template-columns: minmax(0, 1fr) var(--notebook-width); column-gap: 1rem; }
.page .first-screen { display: contents; }
.page header, .page .legend { grid-column: 1 / -1; }

/* A finger needs all the board that it can get, so it leaves no room for the legend. */
@media (pointer: coarse) {
  .page {
    /* --top, a finger's taller buttons (2.75), the line about bones (1.11) and the margin (0.75). */
    --header-room: 5.36rem;
    --board-height: calc(100dvh - var(--header-room));
  }
}

/* The five levels take no more room than they must, so that the header doesn't need another row. */
@media (max-width: 1000px) {
  .page .segmented button { padding-inline: 0.35rem; font-size: 0.85rem; }
}

/* ---- Phones ---- */

/* A phone, held either way. The header is tight, so that the whole board fits under it at 390 by
   664, and at 844 by 390. */
@media (max-width: 700px), (max-height: 500px) {
  .page { --top: 0.2rem; }
  .page header { gap: 0 0.2rem; margin-bottom: 0.1rem; }
  .page h1 { font-size: 1.3rem; line-height: 1; }
  .page hgroup p, .page .costs { font-size: 0.8rem; line-height: 1.25; }
  .page .beside { flex: auto; }
  .page nav { justify-content: space-between; gap: 0; font-size: 0.85rem; }
  .page .segmented { flex: auto; max-width: 20rem; }
  .page .segmented button { flex: auto; min-width: 0; padding-inline: 0.1rem; font-size: 0.75rem; }
  .page .stepper { gap: 0; }
  .page .stepper button { width: 1.8rem; min-width: 0; }
  .page .spot text { font-size: 19px; }

  /* Upright, its board is turned. On one that's any nearer to square, the board is larger as it is. */
  @media (max-aspect-ratio: 12/13) {
    :root { --is-turned: yes; }
  }
}

/* A phone on its side has room for the board and a narrow notebook, and for little else. */
@media (orientation: landscape) and (max-height: 500px) {
  .page {
    /* --top, a finger's buttons (2.75), the line about bones (1), the margin (0.1), and 0.2 to spare. */
    --header-room: 4.25rem;
    --board-height: calc(100dvh - var(--header-room));
    --notebook-width: 17.5rem;
  }

  .page hgroup p { display: none; }
  .page .segmented, .page .stepper { margin-inline: auto; }
  .page .tools button { gap: 0.25rem; padding-inline: 0.3rem; font-size: 0.9rem; }
}

@media (max-width: 500px) {
  .page .legend { padding: 0.5rem; }
  .page .samples { display: grid; grid-template-columns: auto auto; }
  .page .crossing { width: 7.45rem; }

  /* The corner is free only when the picker is below both lines of the title. */
  @media (orientation: portrait) {
    .page .total { position: absolute; top: 0.8rem; right: 0.8rem; font-size: 1rem; }
  }
}

/* ---- The notebook under the board ---- */

/* A phone's side of 640 has the notebook beside the board. A window of that width that's as tall as
   469 has room for the board right across it. */
@media (orientation: portrait), (width < 640px), (width = 640px) and (min-height: 469px) {
  :root { --is-stacked: yes; }
}

/* screen.stet reads --is-stacked and --is-turned, since the drawing and the pointer go by them too,
   and gives the page these two classes.

   Here the header may take several rows. The board's room is as tall as the screen's width asks
   for, with a hair for rounding, and shrinks if that's more than the header leaves. */
.stacked { --shape: calc(3 / 2); padding-inline: 0.5rem; }
.turned { --shape: calc(2 / 3); }
.stacked main { grid-template-columns: minmax(0, 1fr); row-gap: 0.6rem; }
.stacked .first-screen { display: flex; flex-direction: column; max-height: max(19rem, 100svh - var(--top)); }
.stacked .room { container-type: size; height: calc((100vw - 1rem) / var(--shape) + 0.1px); }
.stacked .frame { max-width: calc(100cqh * var(--shape)); margin-inline: auto; }
.stacked .notebook { gap: 0.7rem; padding: 0.8rem; }
.stacked .title { margin-bottom: -0.5rem; }
.stacked .closed .tools { position: sticky; bottom: 0; margin: -0.4rem; padding: 0.4rem; background: var(--card); }
.stacked .diary { flex: none; height: 9rem; }
.stacked .legend { margin-top: 0; }

/* It shares the screen with the rejection's words. */
.stacked .close-up { max-width: min(20rem, 30svh); }

/* ---- What comes first in the notebook ---- */

/* Its markup has the title, the count, the tools, the Pencil, and then the entry, which is a turning,
   a rejection or the ending. Under the board, the tools and the Pencil have to be in reach of it. */
.stacked .title, .stacked .progress { order: 1; }

/* A closed case has nothing to undo, and its verdict comes first. */
.page .closed .tools { order: 2; }

/* A short screen has to hold all of a rejection's words. Beside the board, they're level with it. */
@media (max-height: 640px) {
  .page:not(.stacked) .entry:has(.rejection) { order: -1; }
  .page .rejection { gap: 0.5rem; font-size: 0.9rem; line-height: 1.35; }
  .page .rejection h3 { font-size: 1.1rem; }
}
