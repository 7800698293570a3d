@import "stet/look";
@import "./styles/chart.css";
@import "./styles/dialogs.css";
@import "./styles/pipeline.css";
@import "./styles/seams.css";

@palette { color: #1f5f7a; gray: warm }

:root {
  --font-heading: "Iowan Old Style", Charter, Georgia, "Liberation Serif", serif;
  --radius: 7px;
}

/* A fragment keeps one color everywhere, which its lines, bars and dots take from --color. */
.color-1 { --color: light-dark(#7a6a58, #b9a790); }
.color-2 { --color: light-dark(#1f6fb2, #62abe8); }
.color-3 { --color: light-dark(#d2611f, #f29558); }
.color-4 { --color: light-dark(#b02a5b, #f078a4); }
.color-5 { --color: light-dark(#1d8a6a, #4fc7a2); }
.color-6 { --color: light-dark(#7350b8, #ac90ee); }
.color-7 { --color: light-dark(#a08000, #dcbd45); }
.color-8 { --color: light-dark(#0f8ea0, #55cddd); }

.source { margin-inline-end: 0.6em; font-weight: 500; }
.source:last-child { margin-inline-end: 0; }
.source::before {
  content: "";
  display: inline-block;
  width: 0.62em;
  height: 0.62em;
  margin-inline-end: 0.4em;
  border-radius: 50%;
  background: var(--color);
}

/* The frame: a bar on top, the pipeline down the side, and its result beside that. */
.app {
  display: grid;
  grid-template: "bar bar" auto "pipeline result" 1fr / 23rem minmax(0, 1fr);
  min-height: 100dvh;
}

.top-bar {
  grid-area: bar;
  display: flex;
  align-items: center;
  flex-wrap: wrap;
  gap: 0.25rem;
  padding: 0.5rem 1.25rem;
  border-bottom: 1px solid var(--border);
}

.top-bar h1 {
  display: flex;
  align-items: center;
  gap: 0.5rem;
  margin: 0 auto 0 0;
  font-size: 1.2rem;
  white-space: nowrap;
}

.top-bar h1 svg { color: var(--primary-text); }

.pipeline {
  grid-area: pipeline;
  padding: 1.1rem 1.25rem 2rem;
  border-inline-end: 1px solid var(--border);
  background: var(--sidebar);
}

.result {
  grid-area: result;
  display: grid;
  grid-template-columns: minmax(0, 1fr);
  align-content: start;
  gap: 1.1rem;
  width: 100%;
  max-width: 76rem;
  margin-inline: auto;
  padding: 0.7rem 2rem 3rem;
}

.study-title { margin-bottom: -0.9rem; }

.study-title input {
  width: auto;
  min-width: 10rem;
  max-width: 100%;
  margin-inline-start: -0.5rem;
  padding-inline: 0.5rem;
  border-color: transparent;
  background: none;
  box-shadow: none;
  color: var(--muted-foreground);
  font-weight: 600;
  field-sizing: content;
}

.study-title input:is(:hover, :focus) { border-color: var(--input); }

.welcome { gap: 1rem; margin-top: 8vh; border: 0; }
.welcome h2 { color: var(--foreground); font: 400 1.8rem var(--font-heading); }
.welcome p { max-width: 34rem; font-size: 1rem; }

.headline h2 { font-size: clamp(1.4rem, 2.4vw, 2rem); font-family: var(--font-heading); font-weight: 400; line-height: 1.2; }
.headline strong { color: var(--primary-text); font-weight: 700; }
.headline p { margin-top: 0.35rem; font-size: 1rem; }

.details, .panel { display: grid; grid-template-columns: minmax(0, 1fr); gap: 0.9rem; padding: 0; }
.alternatives tr:has(.yours) { --row-background: var(--selected); }
.leeway { display: grid; grid-template-columns: minmax(0, 1fr); gap: 0.4rem; margin-top: 0.6rem; }
.leeway > :is(h3, p) { margin: 0; }
.leeway tbody tr:last-child { font-weight: 650; }
.leeway .total { display: inline-flex; align-items: center; gap: 0.6rem; font-variant-numeric: tabular-nums; }
.leeway .total > span { min-width: 9.5rem; }
.method-note { max-width: 52rem; overflow-wrap: anywhere; }
.method-note button { float: inline-end; margin: 0 0 0.5rem 1rem; }
.method-note h3 { margin: 1rem 0 0.25rem; }
.method-note ul { margin: 0; }
.series-table { max-height: 32rem; }
/* With inflation on, the columns only fit a laptop if they're close, and long labels wrap. */
.series-table :is(th, td) { padding-inline: 0.7rem; }
.series-table :is(th *, .badge) { white-space: normal; line-height: 1.15; }
/* The notes are out of sight on a phone, so the figure has the chart's mark too. */
.series-table .incomplete::before { content: "○ "; }
.series-table .badge + .badge { margin-inline-start: 0.3rem; }

@media (max-width: 60rem) {
  /* The pipeline goes between the chart and the details. */
  .app { display: flex; flex-direction: column; gap: 1.1rem; padding-bottom: 2rem; }
  .result { display: contents; }
  .result > * { margin-inline: 1rem; }
  .top-bar, .pipeline { padding-inline: 1rem; }
  .pipeline { order: 1; padding-bottom: 0; border: solid var(--border); border-width: 1px 0; }
  .details { order: 2; }
}

@media (max-width: 40rem) {
  .top-bar { gap: 0.25rem 0; justify-content: space-between; }
  .top-bar h1 { flex-basis: 100%; }
  .top-bar > button:not(.icon) { padding-inline: 0.55rem; }
}
