.detail {
  display: flex;
  flex-direction: column;
  gap: 0.5rem;
  min-height: 100%;
  outline: none;
  padding: 0.6rem 1rem 0.75rem;
  background: var(--paper);
}

header { display: flex; flex-wrap: wrap; align-items: baseline; gap: 0 1rem }
h2 { margin: 0; font: 700 1.3rem/1.3 var(--font-heading); letter-spacing: 0; overflow-wrap: anywhere }
header p { margin: 0; color: var(--muted-foreground); font-size: 0.84rem }

header .chosen { display: flex; align-items: center; gap: 0.3rem; margin-inline-start: auto }
header .alone { align-self: center; margin-inline-start: auto; font-size: 0.84rem }
header .chosen + .alone { margin-inline-start: 0 }

.steps { display: grid; flex: 1; grid-template-columns: repeat(4, minmax(0, 1fr)); gap: 0.75rem }

@media (max-width: 1000px) { .steps { grid-template-columns: repeat(2, minmax(0, 1fr)) } }
@media (max-width: 560px) { .steps { grid-template-columns: minmax(0, 1fr) } }

.steps > section {
  display: flex;
  flex-direction: column;
  gap: 0.3rem;
  padding: 0.5rem 0.75rem 0.65rem;
  border: 1px solid var(--border);
  border-radius: var(--radius);
  background: var(--card);
  font-size: 0.8rem;
}

h3 { margin: 0; font: 500 0.9rem/1.1 var(--font-sans); letter-spacing: 0 }
h3 strong { color: var(--primary-text); font-size: 1.5rem }
.caption { margin: -0.15rem 0 0; color: var(--muted-foreground) }

.run-step .link { align-self: start; min-height: 0; font: inherit }

.gauge { display: flex; flex-wrap: wrap; justify-content: space-between; gap: 0.1rem 0.5rem }
.gauge > :first-child { color: var(--muted-foreground) }
/* This is the key to the dashed line in the drawing. */
.gauge:first-of-type > :first-child::after {
  content: "";
  display: inline-block;
  width: 1.25rem;
  margin-inline-start: 0.4rem;
  border-top: 1px dashed var(--destructive);
  vertical-align: middle;
}

.bar { width: 100%; height: 4px; border-radius: 2px; background: var(--accent) }
.bar div { height: 100%; border-radius: inherit; background: var(--primary-text) }

.sum { display: grid; gap: 0.15rem; margin: 0; font-size: 0.84rem; font-variant-numeric: tabular-nums }
.sum div { display: flex; justify-content: space-between; gap: 0.5rem }
.sum div:last-child { padding-top: 0.2rem; border-top: 1px solid var(--foreground); font-weight: 600 }
.sum :is(dt, dd) { margin: 0; color: inherit; font: inherit }

/* The shared pallet has a row of its own, in the same columns as the steps above it. */
.shared-step { grid-column: 1 / -1; outline: none }
.loading { display: grid; flex: 1; grid-template-columns: repeat(auto-fit, minmax(13rem, 1fr)); gap: 0.75rem 2.25rem; overflow-wrap: anywhere }
.loading > svg { height: 100% }
.loading > div { display: flex; flex-direction: column; gap: 0.3rem }
.loading h4 { margin: 0; color: var(--muted-foreground); font: inherit; font-size: 0.72rem }
.loading :is(ol, dl) { display: grid; gap: 0.2rem; margin: 0 }
.loading ol { padding-inline-start: 1.25rem }
.loading li { margin: 0 }
.loading li[aria-current="true"] b { color: var(--primary-text); font-weight: 700 }
.loading li b { font-weight: 500 }

.loading li::before {
  content: "";
  display: inline-block;
  width: 0.75rem;
  height: 0.75rem;
  margin-inline-end: 0.35rem;
  border-radius: 2px;
  background: var(--tint);
  vertical-align: -1px;
  print-color-adjust: exact;
}

.loading dl div { display: grid; grid-template-columns: 5.5rem minmax(0, 1fr); gap: 0.5rem }
.loading :is(dt, dd) { margin: 0; font: inherit }
.loading dt { color: var(--muted-foreground) }
