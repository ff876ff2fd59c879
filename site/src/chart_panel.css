.chart-panel { container-type: inline-size; display: grid; grid-template-rows: auto 1fr auto; gap: 6px; padding: 0 16px 10px; min-width: 0; }
header { display: flex; align-items: center; gap: 12px; }
h2 { margin: 0; font-size: 1.25rem; white-space: nowrap; font-variant-numeric: tabular-nums lining-nums; }
header small { flex: 1; min-width: 0; text-align: end; line-height: 1.2; }
header b { color: var(--foreground); font-variant-numeric: tabular-nums; }

#chart { display: flex; }
#chart > div { flex: 1; border-radius: 6px; }
#chart > div:hover { background: rgb(255 255 255 / 6%); }

.shares { display: flex; margin: 0; padding: 0; list-style: none; font-size: 0.85rem; color: var(--muted-foreground); }
.shares li { flex: 1; display: flex; flex-wrap: wrap; align-items: center; justify-content: center; gap: 2px; }
.shares span { margin-inline-start: 4px; white-space: nowrap; }
.shares b { color: var(--foreground); font-variant-numeric: tabular-nums; }

@container (max-width: 520px) {
  header { flex-wrap: wrap; justify-content: space-between; gap: 2px; }
  header small { order: 1; flex-basis: 100%; text-align: start; }
  .shares span { flex-basis: 100%; margin: 0; text-align: center; }
}
