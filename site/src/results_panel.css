#results {
  display: flex; flex-direction: column; gap: 2px; box-sizing: border-box;
  width: clamp(370px, 42%, 560px); margin: 4px 12px 6px 0; padding: 6px 10px;
  border: 1px solid var(--border); border-radius: 12px; background: #0d1122;
}
header { display: flex; align-items: center; gap: 5px; }
header button { padding-inline: 6px; }
hgroup { flex: 1; min-width: 0; }
h2 { margin: 0; font-size: 1.1rem; line-height: 1.15; }
hgroup p { margin: 0; font-size: 0.82rem; line-height: 1.25; color: #ecc985; }
p { margin: 0; font-size: 0.8rem; line-height: 1.2; }
.luck { color: var(--muted-foreground); }

.plot { --dot: 9px; flex: 1; display: flex; flex-direction: column; min-height: 0; overflow-y: auto; }
.plot.crowded { --dot: 5px; }
.axis, .piles { display: grid; grid-template-columns: repeat(10, minmax(0, 1fr)) repeat(2, minmax(0, 1.7fr)); column-gap: 2px; }
.axis { position: sticky; top: 0; align-items: end; text-align: center; color: var(--muted-foreground); background: #0d1122; }
.axis > * { font-size: 10px; line-height: 12px; }
.looks { grid-area: 1 / 1 / 2 / 11; }
.axis small:nth-last-child(-n + 2) { grid-row: 1 / 3; }

ol { flex: 1; display: grid; grid-auto-rows: minmax(min-content, 105px); min-height: 0; gap: 3px; margin: 2px 0 0; padding: 0; list-style: none; }
li { display: flex; flex-direction: column; gap: 1px; margin: 0; }
.machine { color: var(--muted-foreground); }
.machine b { color: #ecc985; }
.summary { display: flex; justify-content: space-between; }

/* The dots have the colors of the verdicts. */
.piles { flex: 1 0 auto; }
.pile { display: grid; align-items: end; min-height: 22px; padding-block: 1px; border-radius: 4px; color: #d9ae62; background: rgb(255 255 255 / 5%); }
.pile.caught { color: #ff7d8c; }
.pile.passed { color: #7fd6c2; }
.pile span { display: flex; flex-wrap: wrap-reverse; justify-content: center; gap: 1px; }
.pile i { width: var(--dot); height: var(--dot); border-radius: 50%; background: currentColor; }

@media (min-width: 1200px) and (min-height: 741px) {
  #results { margin-block: 10px; padding: 8px 12px; }
  #results, ol { gap: 8px; }
  li { gap: 3px; }
  p { font-size: 0.88rem; }
  .plot { --dot: 11px; }
  .plot.crowded { --dot: 6px; }
}

@media (max-width: 960px) {
  #results { width: auto; margin: 0 8px 10px; }
  ol { grid-auto-rows: auto; }
}
