.pipeline h2 { font-size: 0.95rem; font-weight: 650; }

/* The steps are numbered, and a thread runs from each to the next. */
.steps { margin: 1.25rem 0 0; padding: 0; list-style: none; counter-reset: step; }

.step {
  position: relative;
  display: grid;
  grid-template-columns: minmax(0, 1fr);
  gap: 0.4rem;
  margin: 0;
  padding: 0 0 1.1rem 2.1rem;
  counter-increment: step;
}

.step::before {
  content: counter(step);
  position: absolute;
  display: grid;
  place-items: center;
  width: 1.4rem;
  height: 1.4rem;
  border-radius: 50%;
  background: var(--primary);
  color: var(--primary-foreground);
  font-size: 0.78rem;
  font-weight: 700;
}

.step:not(:last-child)::after {
  content: "";
  position: absolute;
  inset: 1.65rem auto 0.25rem calc(0.7rem - 1px);
  border-left: 2px solid var(--border);
}

.step p { color: var(--muted-foreground); font-size: 0.82rem; }
.step .segmented { display: flex; width: 100%; }
.step .segmented button { flex: 1; }
.step label:not(.switch) { grid-template-columns: 5rem minmax(0, 1fr); align-items: center; font-weight: 400; }
