.wishes { display: flex; flex-direction: column; justify-content: space-between; gap: 0.3rem; }
.wishes header { align-items: baseline; margin: 0; }
.wishes header small { font-size: 0.75rem; }

.pin-row { outline: none; }
.caption { display: flex; align-items: center; gap: 0.25rem; min-height: 2rem; }
.pinned { display: flex; align-items: center; gap: 0.3rem; margin-left: auto; font-size: 0.85rem; }
.set { color: var(--brass); text-align: right; }

.limits { display: grid; grid-template-columns: auto minmax(0, 1fr) 4rem; align-items: center; gap: 0.5rem 0.75rem; margin-top: 0.5rem; }
.limits label, .meter label, .caption b { font-size: 0.875rem; font-weight: 600; }

.meter { display: grid; grid-template-columns: minmax(0, 1fr) auto minmax(0, 1fr); gap: 1rem; margin-top: 0.4rem; }
.meter label { display: grid; grid-template-rows: auto 1fr; align-items: center; gap: 0.25rem; }
.meter label:has(:disabled) { color: var(--muted-foreground); }
.meter input { justify-self: center; }
