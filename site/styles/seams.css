.pin {
  display: grid;
  flex: none;
  place-items: center;
  width: 1.5rem;
  height: 1.5rem;
  min-height: 0;
  padding: 0;
  border: 1.5px solid var(--seam-color, var(--foreground));
  border-radius: 50%;
  background: var(--background);
  color: var(--seam-color, var(--foreground));
  font-size: 0.75rem;
  font-weight: 700;
  line-height: 1;
}

.apart { --seam-color: var(--warning); }

/* In the chart, a seam is a line of stitches. A break is hatched for as long as it lasts. */
.seam-mark { position: absolute; inset-block: 0; border-inline-end: 1px dashed var(--input); pointer-events: none; }

.seam-mark.apart {
  min-width: 5px;
  border: 0;
  --hatch: color-mix(in srgb, var(--warning-mark) 40%, var(--warning-soft));
  background: repeating-linear-gradient(135deg, var(--hatch) 0 1px, var(--warning-soft) 1px 7px);
}

.seam-mark .pin { position: absolute; bottom: 100%; left: 100%; translate: -50%; pointer-events: auto; }
.seam-mark.apart .pin { left: 50%; }
.seam-mark .pin:hover { z-index: 1; background: var(--accent); }

.seams {
  display: grid;
  grid-template-columns: repeat(auto-fill, minmax(min(18rem, 100%), 1fr));
  gap: 0.9rem;
  margin: 0;
  padding: 0;
  list-style: none;
}

.seam {
  display: flex;
  flex-direction: column;
  gap: 0.5rem;
  margin: 0;
  padding: 0.9rem;
  border: 1px solid var(--border);
  border-radius: var(--radius);
  background: var(--card);
  overflow-wrap: anywhere;
  scroll-margin: 1rem;
}

.seam:focus { outline: 2px solid var(--ring); }
.seam.apart { border-color: var(--warning-mark); }
.seam header { display: flex; align-items: center; gap: 0.5rem; }
.seam h3 { margin: 0; font-size: 0.95rem; }
.seam h3 small { color: var(--muted-foreground); font-size: inherit; font-weight: 400; }
.seam p { margin: 0; font-size: 0.85rem; }
.seam > button { align-self: start; }
.seam > .row { margin-top: auto; }
.handover { display: flex; flex-wrap: wrap; column-gap: 0.4rem; }
.handover .source { margin: 0; }

.seam .sketch { height: 4.5rem; }
.seam rect { fill: var(--secondary); }
.seam.apart rect { fill: var(--warning-soft); }
.seam .seam-line { stroke: var(--input); stroke-width: 1; stroke-dasharray: 3 3; }

.unused-overlaps { max-width: 52rem; margin-top: 1rem; overflow-wrap: anywhere; }
.unused-overlaps :is(h3, p, ul) { margin: 0 0 0.25rem; }
.unused-overlaps li > span { margin-inline-end: 0.6rem; }

/* Pins take two rows where there's little room, so that close ones don't cover each other. */
@media (max-width: 40rem) {
  .chart .plot { margin-top: 3.6rem; }
  .seam-mark .pin:not(.low) { bottom: calc(100% + 1.4rem); }
}
