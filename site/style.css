@import "stet/look";

@palette { color: #1d5c63; gray: warm }

:root {
  --font-heading: "Iowan Old Style", "Palatino Linotype", Palatino, Georgia, serif;
  --radius: 6px;
  --spacing: 3.5px;
  --flag: light-dark(#ffe8ad, #4a3a12);
  --flag-text: light-dark(#5c3d00, #ffe29a);
  --paper: light-dark(#faf6ee, #1e1b17);
}

.app {
  display: grid;
  grid-template: auto auto minmax(0, 1fr) / minmax(0, 1fr);
  height: 100dvh;
}

.app.is-small { display: block; height: auto }

.masthead {
  display: flex;
  flex-wrap: wrap;
  align-items: center;
  gap: 0.5rem 0.75rem;
  padding: 0.6rem 1rem;
  background: #173f44;
  color: #fbf3e2;
}

.masthead hgroup { flex: 1 1 14rem; gap: 0 }
.masthead h1 { font-size: 1.3rem; letter-spacing: 0; line-height: 1.2 }
.masthead .notice { width: 100% }
.masthead hgroup p { margin: 0; color: #b7d0cf; font-size: 0.8rem }

.totals { display: flex; flex-wrap: wrap; gap: 0.25rem 1.75rem; margin: 0 }
.totals div { text-align: end }
.totals dt { color: #b7d0cf; font-size: 0.75rem }
.totals dd { margin: 0; font-size: 1.3rem; font-weight: 600; line-height: 1.15 }
.totals .grand dd { color: #f3cd8f }
.totals .caution > * { color: #ffd166 }
.totals .alarm > * { color: #ffb3a7 }

.toolbar {
  display: flex;
  flex-wrap: wrap;
  align-items: center;
  gap: 0.25rem;
  padding: 0.35rem 1rem;
  border-bottom: 1px solid var(--border);
}

.finders { display: flex; gap: 0.25rem; margin-inline-start: auto }

/* On a phone the buttons keep their words only for a screen reader, and the search has its own row. */
@media (max-width: 720px) {
  .toolbar { justify-content: space-between; gap: 0.35rem 0; padding-inline: 0.6rem }
  .toolbar .words { position: absolute; width: 1px; overflow: hidden; clip-path: inset(50%); white-space: nowrap }
  .toolbar > button:has(.words) { padding-inline: 0.5rem; background: none }
  .finders { order: 1; width: 100% }
  .finders > :first-child { flex: 1; max-width: none }
  .masthead h1 { font-size: 1.15rem }
  .totals { width: 100%; justify-content: space-between; column-gap: 0.75rem }
}

.help { --popover-width: 24rem; font-size: 0.84rem }
.help p { margin: 0 0 0.5rem }

/* The title grid. Its headings wrap, so that fifteen columns fit on a laptop. */

.sheet { display: flex; flex-direction: column; height: 100% }
.sheet > [role="status"] { margin: 0; padding: 0.15rem 1rem; font-size: 0.8rem }
.sheet:has([aria-invalid="true"]) > [role="status"] { color: var(--destructive); font-weight: 600 }
.titles, .preview { width: 100%; margin-inline: 0; padding-inline: 0 }
.titles { flex: 1; min-height: 0; font-size: 0.84rem }
.is-small .titles { flex: none; max-height: 55dvh }
.titles table { width: 100% }
.titles :is(th, td) { padding-inline: 0.45rem }
.titles :is(th, td):first-child { padding-inline-start: 1rem }
.titles thead th { height: 2.75rem; padding-block: 0.25rem; vertical-align: bottom }
.titles thead th, .titles thead th * { white-space: normal; font-size: 0.75rem; line-height: 1.15 }
.titles thead th.numeric, .titles thead th.numeric * { text-align: end }
.titles .table-sort { height: auto; min-height: 0; margin: 0; padding: 0; text-align: start }
.titles th:not([aria-sort$="ending"]) .table-sort svg { display: none }
.titles tbody :is(th, td) { height: 2rem; padding-block: 0 }
.titles tbody tr:has(.is-current) { --row-background: var(--selected) }
.titles td.result { background-image: linear-gradient(#d4a56222 0 0) }
.titles td.result.numeric { font-weight: 600 }
.titles :is(th, td):last-child { padding-inline-start: 1rem }

.hint { margin: 0; padding: 0.25rem 1rem; color: var(--muted-foreground); font-size: 0.78rem }
.estimate { color: var(--muted-foreground); font-style: italic }
.pin { width: 0.8rem; height: 0.8rem; margin-inline-start: 0.2rem; color: var(--primary-text) }

.badge.is-estimated { background: none; color: var(--muted-foreground); font-weight: 400 }
.badge.is-measured { background: var(--success-soft); color: var(--success) }
.badge:is(.is-repacked, .is-overruled) { background: var(--flag); color: var(--flag-text) }
.badge:is(.is-no_fit, .is-incomplete) { background: var(--destructive-soft); color: var(--destructive) }

/* Its two words are stacked, so that it fits beside the longest status. */
.mark {
  display: inline-block;
  width: min-content;
  color: light-dark(#9a3d00, #ffb877);
  font-size: 0.68rem;
  font-weight: 700;
  line-height: 1;
  vertical-align: middle;
  white-space: normal;
}

.placeholder {
  display: grid;
  place-content: center;
  max-width: none;
  min-height: 100%;
  margin: 0;
  padding: 2rem 1rem;
  background: var(--paper);
  color: var(--muted-foreground);
}

/* The notices about the current title. */

.notice {
  display: flex;
  flex-wrap: wrap;
  align-items: center;
  gap: 0.15rem 1rem;
  margin: 0;
  padding: 0.35rem 0.75rem;
  border-radius: var(--radius);
  font-size: 0.84rem;
}

.notice svg { margin-inline-end: -0.5rem }
.notice.problem { background: var(--destructive-soft); color: var(--destructive) }
.notice.change { background: var(--flag); color: var(--flag-text) }

/* A drawing takes whatever height its card has left. */
.drawing { flex: 1 1 9rem; width: 100%; min-height: 9rem; contain: size }
/* This one gives up the room for "Pack in cartons of", so that the cards are no taller. */
.carton-step .drawing { flex-basis: 7rem; min-height: 7rem }
.is-small .drawing { min-height: 13rem }

/* The colors of the titles on a shared pallet, in loading order. */
.tint-1 { --tint: #3f87c9 }
.tint-2 { --tint: #e2663c }
.tint-3 { --tint: #3fa876 }
.tint-4 { --tint: #efd94c }
.tint-5 { --tint: #8d62c4 }
.tint-6 { --tint: #86d8e6 }
.tint-7 { --tint: #ee9cc3 }
.tint-8 { --tint: #8a8f96 }

/* The dialogs. */

.wide-dialog { width: 64rem; max-width: calc(100vw - 1.5rem) }
.wide-dialog[open] { display: flex; flex-direction: column; gap: 0.75rem }
.wide-dialog > * { flex: none; margin: 0; max-width: none }
.wide-dialog h2 { font: 700 1.3rem/1.3 var(--font-heading) }
.wide-dialog footer { display: flex; flex-wrap: wrap; justify-content: start; align-items: center; gap: 0.5rem 1rem }

.pasted { width: 100%; max-width: none; height: 6.5rem; field-sizing: fixed; font: 0.8rem/1.5 ui-monospace, monospace; tab-size: 16 }
.pasted-columns { display: grid; grid-template-columns: repeat(auto-fill, minmax(8.5rem, 1fr)); gap: 0.5rem }
.pasted-columns label { gap: 0.1rem; min-width: 0 }
.pasted-columns small { overflow: hidden; text-overflow: ellipsis; white-space: nowrap }
.pasted-columns select { width: 100% }
.preview { max-height: 13rem; font-size: 0.8rem }
.preview :is(th, td) { height: 1.9rem; padding: 0 0.45rem; font-size: inherit }
.preview thead th, .preview thead th * { white-space: normal; font-size: 0.75rem; line-height: 1.15 }

.warehouse { width: 48rem }
.warehouse section { display: grid; grid-template-columns: minmax(0, 1fr); gap: 0.35rem }
.warehouse header { display: flex; flex-wrap: wrap; align-items: center; gap: 0.25rem; margin: 0 }
.warehouse :is(h3, p) { margin: 0; max-width: none }
.warehouse .muted { font-size: 0.84rem }
.stocked { max-height: 15rem }
.stocked :is(th, td) { padding-inline: 0.5rem }
.pallet-fields { display: grid; grid-template-columns: repeat(auto-fit, minmax(9rem, 1fr)); gap: 0.5rem }
.pallet-fields label { font-size: 0.78rem }
.pallet-fields input { width: 100% }

@media print {
  .app, .halves, .halves > div { display: block; height: auto; overflow: visible }
  .is-small .titles { max-height: none }
  .detail { break-inside: avoid }
  .toolbar, .hint { display: none }
  .masthead { print-color-adjust: exact }
  .titles { zoom: 0.55 }
}
