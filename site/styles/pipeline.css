.pipeline h2 { font-size: 0.95rem; font-weight: 650; }

.fragments { margin: 0.6rem 0 0; padding: 0; list-style: none; outline: none; }
.fragments li { display: flex; align-items: center; gap: 0.15rem; margin: 0; padding: 0.25rem 0; }
.fragments li > div { flex: 1; display: grid; min-width: 0; margin-inline-start: 0.55rem; line-height: 1.3; }
.fragments strong { font-weight: 550; overflow-wrap: anywhere; }
.fragments small:not(.danger), .fragments .unused strong { color: var(--muted-foreground); }
.fragments input { accent-color: var(--color); }
.fragments input:checked { border-color: var(--color); background-color: var(--color); }

/* A revision hangs from its original. */
.fragments .revision::before {
  content: "";
  align-self: start;
  width: 0.6rem;
  height: 1.15rem;
  margin-inline: 0.45rem 0.25rem;
  border: solid var(--input);
  border-width: 0 0 1px 1px;
  border-bottom-left-radius: 5px;
}

/* The steps are numbered, and a thread runs from each to the next. */
.steps { margin: 1.25rem 0 0; padding: 0; list-style: none; counter-reset: step; }

.step {
  position: relative;
  display: grid;
  grid-template-columns: minmax(0, 1fr);
  gap: 0.4rem;
  margin: 0;
  padding: 0 0 1.1rem 2.1rem;
  counter-increment: step;
}

.step::before {
  content: counter(step);
  position: absolute;
  display: grid;
  place-items: center;
  width: 1.4rem;
  height: 1.4rem;
  border-radius: 50%;
  background: var(--primary);
  color: var(--primary-foreground);
  font-size: 0.78rem;
  font-weight: 700;
}

.step:not(:last-child)::after {
  content: "";
  position: absolute;
  inset: 1.65rem auto 0.25rem calc(0.7rem - 1px);
  border-left: 2px solid var(--border);
}

.step > p { font-size: 0.82rem; }
.step > p:not(.danger) { color: var(--muted-foreground); }
.step .segmented { display: flex; width: 100%; }
.step .segmented button { flex: 1; }
.step > label:not(.switch) { display: flex; align-items: center; justify-content: space-between; }
.step > label select { width: 70%; }
.step > button { justify-self: start; }

.your-link, .idle-pick { display: flex; align-items: start; font-size: 0.82rem; }
:is(.your-link, .idle-pick) > div { flex: 1; min-width: 0; overflow-wrap: anywhere; }
