.aside { margin-top: 0.4rem; color: var(--muted-foreground); font-size: 0.85rem; }

.diary {
  flex: 1 1 0;
  min-height: 7rem;
  margin: 0;
  padding: 0.4rem 0;
  overflow-y: auto;
  border-block: 1px solid var(--border);
  font-size: 0.9rem;
  list-style: none;
}

.diary li { margin: 0; padding: 0.15rem 0.4rem; border-radius: 0.4rem; }
.diary time { margin-right: 0.4rem; color: var(--muted-foreground); font-variant-numeric: tabular-nums; }
.crucial { background: light-dark(#fbe3ea, #573039); font-weight: 700; }

.buttons { display: flex; gap: 0.4rem; }
.buttons button { flex: auto; }
