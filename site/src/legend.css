.legend { display: flex; flex-wrap: wrap; gap: 1rem 1.75rem; margin-top: 1rem; }
article { display: flex; flex: 1 1 15rem; align-items: center; gap: 0.8rem; }
.stains { flex: 1.6 1 27rem; }
.toes { flex: 1.5 1 22.5rem; }
h2 { margin: 0; font-size: 1.05rem; }
p { margin: 0; color: var(--muted-foreground); font-size: 0.875rem; line-height: 1.35; }

.samples { display: flex; flex: none; gap: 0.25rem; }
figure { display: grid; margin: 0; }
figcaption { margin: 0; color: var(--muted-foreground); font-size: 0.75rem; text-align: center; }
.crossing { flex: none; width: 5.25rem; height: auto; border-radius: 0.5rem; }
