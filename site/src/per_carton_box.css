.per-carton { display: flex; flex-direction: row; align-items: center; justify-content: space-between; gap: 0.5rem; font: inherit }
input { width: 4.5rem; height: 1.6rem; min-height: 0; padding: 0 0.4rem; font: inherit; text-align: end }

/* A phone zooms in on a field whose text is any smaller. */
@media (pointer: coarse) { input { height: 2.25rem; font-size: 1rem } }
