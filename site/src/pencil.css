.pencil { display: grid; gap: 0.4rem; }
.switch, label { display: flex; align-items: center; gap: 0.45rem; }
label { flex: none; align-self: stretch; margin: -0.4rem 0; padding-block: 0.4rem; font-weight: 600; }
small { color: var(--muted-foreground); font-size: 0.8rem; font-weight: 400; }
.switch small { margin-left: auto; }

/* An Outlaw has twenty tracks to list, which mustn't push the turnings out of sight. */
.guesses { max-height: 10.6rem; margin: 0; padding: 0; overflow-y: auto; border-block: 1px solid var(--border); list-style: none; }
.guesses li { margin: 0; }
.guesses button { justify-content: space-between; width: 100%; padding-inline: 0.3rem; outline-offset: -2px; text-align: start; white-space: normal; }
.guesses small { flex: none; }
.drawn { color: inherit; font-weight: 600; }
