/* The plot, its years and its lanes share a margin, so that they share a timeline. */
.chart { margin: 0; font-size: 0.78rem; font-variant-numeric: tabular-nums; }
.chart-controls, .drift figcaption { font-size: var(--font-size); }
.plot, .years, .lanes, .chart-key { position: relative; margin-inline: 2.6rem 0.6rem; }

.plot {
  height: clamp(15rem, 36vh, 26rem);
  margin-top: 2.4rem;
  border-bottom: 1px solid var(--input);
}

.plot svg { position: absolute; inset: 0; width: 100%; height: 100%; overflow: visible; }

.plot path, .sketch path {
  fill: none;
  stroke: var(--color);
  stroke-linecap: round;
  stroke-linejoin: round;
  vector-effect: non-scaling-stroke;
}

.sketch { display: block; width: 100%; height: 6rem; overflow: visible; }
.sketch path { stroke-width: 2; }

.fragment-line { stroke-width: 1.25; opacity: 0.5; }
.series-line { stroke-width: 3; }
.nominal-line { --color: var(--muted-foreground); stroke-width: 1.5; stroke-dasharray: 4 5; }
.real .fragment-line { opacity: 0; }
.published .fragment-line { stroke-width: 2.25; opacity: 1; }
.published :is(.series-line, .nominal-line, .incomplete-dot) { opacity: 0; }

.chart-controls { justify-content: space-between; }
.stretch-picker { --gap: 0.4rem; }
.stretch-picker select { width: auto; }
.stretch { position: absolute; inset-block: 0; background: var(--selected); opacity: 0.7; }

.tick { position: absolute; inset-inline: 0; border-top: 1px solid var(--border); }
.tick.strong { border-top-color: var(--input); }
.tick span {
  position: absolute;
  right: calc(100% + 0.5rem);
  translate: 0 -55%;
  color: var(--muted-foreground);
  white-space: nowrap;
}

.incomplete-dot, .probe-dot {
  position: absolute;
  width: 10px;
  height: 10px;
  translate: -50% -50%;
  border: 2px solid var(--foreground);
  border-radius: 50%;
  background: var(--background);
}

.probe { position: absolute; inset: 0; touch-action: pan-y; cursor: crosshair; }
.probe > * { pointer-events: none; }
.probe-dot { border-color: var(--background); background: var(--foreground); }
.published .probe-dot { display: none; }
.probe-line { position: absolute; inset-block: 0; border-left: 1px solid var(--foreground); }

.readout {
  position: absolute;
  top: 0.4rem;
  left: 0.6rem;
  z-index: 2;
  width: max-content;
  max-width: min(22rem, 44vw);
  padding: 0.5rem 0.7rem;
  border: 1px solid var(--border);
  border-radius: var(--radius);
  background: var(--popover);
  box-shadow: 0 4px 16px rgb(0 0 0 / 12%);
  font-size: 0.82rem;
}

.flipped .readout { inset: auto 0.6rem 0.4rem auto; }
.readout p { display: flex; flex-wrap: wrap; justify-content: space-between; column-gap: 0.8rem; margin: 0; }

.years { height: 1.6rem; color: var(--muted-foreground); }
.years span { position: absolute; padding: 0.3rem 0 0 0.3rem; border-left: 1px solid var(--input); line-height: 1; }
@media (max-width: 80rem) { .years .near-edge { display: none; } }

.lane { position: relative; height: 1.55rem; }
.lane i { position: absolute; bottom: 0; height: 6px; min-width: 2px; }
.lane-name {
  position: absolute;
  bottom: 6px;
  max-width: 55%;
  overflow: hidden;
  text-overflow: ellipsis;
  white-space: nowrap;
}

.lane .used, .chart-key .used::before { background: var(--color); }
.lane .covered, .chart-key .covered::before { background: color-mix(in srgb, var(--color) 28%, transparent); }

.chart-key { --color: var(--muted-foreground); display: flex; flex-wrap: wrap; gap: 0.2rem 1rem; margin-top: 0.6rem; color: var(--color); }
.chart-key .end { margin-inline-start: auto; }
.chart-key :not(.end)::before { content: ""; display: inline-block; width: 1.1rem; height: 6px; margin: 0 0.4rem 1px 0; }

.drift .plot { height: 11rem; margin-top: 1rem; }
.drift-line { --color: var(--muted-foreground); stroke-width: 1.25; opacity: 0.55; }
.drift-line.yours { --color: var(--primary-text); stroke-width: 3; opacity: 1; }
.drift-line.pointed { --color: var(--warning-mark); stroke-width: 3; opacity: 1; }

/* Fragments slide between their own bases and the series, which then fades in over them. */
@media (prefers-reduced-motion: no-preference) {
  .fragment-line { transition: d 0.7s ease-in-out, opacity 0.7s, stroke-width 0.7s; }
  .tick { transition: top 0.7s ease-in-out; }
  .series-line, .nominal-line, .incomplete-dot { transition: opacity 0.3s 0.55s; }
  .published :is(.series-line, .nominal-line, .incomplete-dot) { transition: none; }
}
