/* The whole board fits under the header. If it can still be large, the legend fits under that. */
.page {
  --notebook-width: 20.5rem;
  --board-height: min(100dvh - 4.85rem, max(34rem, 100dvh - 12rem));
  --top: 0.75rem;
  --side: max(1rem, (100vw - var(--board-height) * 1.5 - var(--notebook-width) - 1rem) / 2);
  padding: var(--top) var(--side) 1rem;

  /* Undo mustn't move as the notebook grows and shrinks. So a scrollbar takes its width from the
     padding, and the browser doesn't scroll to keep some other part in its place. */
  padding-right: calc(var(--side) - (100vw - 100%));
  overflow-anchor: none;
}

header {
  grid-column: 1 / -1;
  display: flex;
  flex-wrap: wrap;
  align-items: center;
  justify-content: space-between;
  gap: 0.5rem 1rem;
  margin-bottom: 0.75rem;
}

h1 { margin: 0; font-size: 1.9rem; line-height: 1.1; }
hgroup p { margin: 0; }
.costs { margin: 0; color: var(--muted-foreground); font-size: 0.85rem; line-height: 1.3; text-align: end; }

main { display: grid; grid-template-columns: minmax(0, 1fr) var(--notebook-width); column-gap: 1rem; }
.first-screen { display: contents; }

.frame { overflow: hidden; scroll-margin: 0.5rem; border-radius: 1rem; box-shadow: 0 2px 10px #2c1a0a30; }

/* Each dog's coat. */
.biscuit { --coat: #e0a458; --ears: #9c5f28; --muzzle: #fdf0d8; }
.pepper { --coat: #a9adb3; --ears: #3d4047; --muzzle: #f4f4f2; }
.waffles { --coat: #f6e7c8; --ears: #d59a52; --muzzle: #fff; }
.juniper { --coat: #c9703a; --ears: #7b3a18; --muzzle: #fdf0d8; }
.mabel { --coat: #fbfaf6; --ears: #35302e; --muzzle: #e9e2d6; }

/* A finger needs all the board that it can get, and its header has taller buttons. */
@media (pointer: coarse) {
  .page { --board-height: calc(100dvh - 5.36rem); }
}

/* A phone on its side has room for the board and a narrow notebook, and for little else. */
@media (orientation: landscape) and (max-height: 500px) {
  .page { --notebook-width: 17.5rem; --board-height: calc(100dvh - 4.25rem); }
  hgroup p { display: none; }
}

/* Here the header may take several rows. The board's room is as tall as the screen's width asks
   for, with a hair for rounding, and shrinks if that's more than the header leaves. */
.stacked { --shape: calc(3 / 2); padding-inline: 0.5rem; }
.turned { --shape: calc(2 / 3); }
.stacked main { grid-template-columns: minmax(0, 1fr); row-gap: 0.6rem; }
.stacked .first-screen { display: flex; flex-direction: column; max-height: max(19rem, 100svh - var(--top)); }
.stacked .room { container-type: size; height: calc((100vw - 1rem) / var(--shape) + 0.1px); }
.stacked .frame { max-width: calc(100cqh * var(--shape)); margin-inline: auto; }

/* The header is tight, so that the whole board fits under it at 390 by 664, and at 844 by 390. */
@media (max-width: 700px), (orientation: landscape) and (max-height: 500px) {
  .page { --top: 0.2rem; }
  header { gap: 0 0.2rem; margin-bottom: 0.1rem; }
  h1 { font-size: 1.3rem; line-height: 1; }
  hgroup p, .costs { font-size: 0.8rem; line-height: 1.25; }
  .beside { flex: auto; }
}
