button, .refused { min-height: 0; border-radius: 4px; font: inherit; font-variant-numeric: tabular-nums }
button:hover { background: var(--secondary) }
button[aria-pressed="true"] { background: var(--selected); color: var(--primary-text); font-weight: 600 }
.refused, .headings { color: var(--muted-foreground) }

.cartons { display: grid; margin-inline: -0.4rem }

.cartons > * {
  display: grid;
  grid-template-columns: minmax(0, 1fr) 3rem 6.5rem;
  gap: 0.25rem;
  padding: 0.05rem 0.4rem;
  text-align: end;
}

.cartons > * > :first-child { overflow: hidden; text-align: start; text-overflow: ellipsis; white-space: nowrap }
.cartons .refused > :last-child { grid-column: span 2 }
.headings { font-size: 0.72rem }

.patterns { display: grid; grid-template-columns: repeat(4, minmax(0, 1fr)); gap: 0.1rem; margin-inline: -0.4rem }

.patterns > * {
  display: flex;
  flex-direction: column;
  align-items: center;
  gap: 0;
  padding: 0.3rem 0.1rem 0.15rem;
  font-size: 0.72rem;
  white-space: nowrap;
}

.thumbnail { width: 3.5rem; height: 2.9rem; margin-bottom: 0.1rem }
div.thumbnail { border: 1px dashed var(--input) }

@media (pointer: coarse) { .cartons > button { padding-block: 0.45rem } }
