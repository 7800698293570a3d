:root:has(:modal) { overflow: hidden; }

dialog form { max-width: none; }
dialog form > footer { align-items: center; }
dialog form > footer p { flex: 1 1 14rem; margin: 0; }
.link-dialog form > footer p { flex-basis: 100%; }
dialog h2 { font-size: 1.15rem; }

.paste-dialog { width: min(64rem, 100vw - 1.5rem); max-width: none; }
.fields { display: grid; grid-template-columns: repeat(auto-fit, minmax(12rem, 1fr)); gap: 0.75rem; }

.paste-field {
  --code-min-height: 15rem;
  --code-max-height: 15rem;
  display: grid;
  grid-template-columns: minmax(0, 2.1fr) minmax(0, 1fr);
  gap: 1rem;
}

.paste-box { display: grid; align-content: start; grid-template-columns: minmax(0, 1fr); gap: 0.25rem; }

.preview {
  --color: var(--primary-text);
  display: grid;
  align-content: start;
  gap: 0.45rem;
  margin-top: 2rem;
  padding: 0.85rem;
  border-radius: var(--radius);
  background: var(--muted);
  overflow-wrap: anywhere;
}

.preview p { margin: 0; }
.problems { display: grid; gap: 0.4rem; margin: 0; padding: 0; list-style: none; }
.problems strong { color: var(--destructive); }

.pick-dialog { width: min(36rem, 100vw - 1.5rem); max-width: none; overflow-wrap: anywhere; }
.pick-dialog p { margin: 0; }
.run-ticker select { width: auto; }
.shared-periods { max-height: min(22.3rem, 42dvh); }
.shared-periods table { min-width: 0; }
.shared-periods :is(th, td):not(:first-child) { padding-inline-start: 0; }
.shared-periods label { display: flex; align-items: center; gap: 0.5rem; font-weight: 400; }

@media (max-width: 40rem) {
  .paste-field { --code-min-height: 9rem; --code-max-height: 9rem; grid-template-columns: minmax(0, 1fr); }
  .preview { margin-top: 0; }
}
