.chart-panel { container-type: inline-size; display: flex; flex-direction: column; gap: 6px; padding: 0 16px 10px; min-width: 0; }
header { display: flex; align-items: center; gap: 12px; }
h2 { margin: 0; font-size: 1.25rem; white-space: nowrap; font-variant-numeric: tabular-nums lining-nums; }
header small { flex: 1; min-width: 0; text-align: end; line-height: 1.2; }
header b { color: var(--foreground); font-variant-numeric: tabular-nums; }

/* It has room for all 20 balls, so that the chart doesn't jump as they come and go. */
.named { min-height: 1lh; margin: -4px 0; font-size: 0.85rem; line-height: 1.15; color: #ff9aa6; }

/* Draws fly behind the words, and their numbers mustn't show through. */
.named span { background: #0d1122; box-shadow: 0 0 2px 2px #0d1122; }

#chart { flex: 1; display: flex; }
#chart > div { position: relative; flex: 1; border-radius: 6px; }
#chart > div:hover { background: rgb(255 255 255 / 6%); }
.arrow {
  position: absolute; inset: 1px 0 auto; width: 14px; height: 14px; margin-inline: auto; border-radius: 50%;
  stroke-width: 3; color: white; background: #080b18; pointer-events: none;
}

.shares { display: flex; margin: 0; padding: 0; list-style: none; font-size: 0.85rem; color: var(--muted-foreground); }
.shares li { flex: 1; display: flex; flex-wrap: wrap; align-items: center; justify-content: center; gap: 2px; }
.shares span { margin-inline-start: 4px; white-space: nowrap; }
.shares b { color: var(--foreground); font-variant-numeric: tabular-nums; }

@container (max-width: 660px) {
  .named { min-height: 2lh; }
}

@container (max-width: 520px) {
  header { flex-wrap: wrap; justify-content: space-between; gap: 2px; }
  header small { order: 1; flex-basis: 100%; text-align: start; }
  .shares span { flex-basis: 100%; margin: 0; text-align: center; }
}
