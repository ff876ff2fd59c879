.verdict {
  --tone: #d9ae62;
  display: flex; flex-direction: column; gap: 4px;
  margin: 0 12px 12px 0; padding: 10px 14px 8px;
  border: 1px solid color-mix(in srgb, var(--tone) 45%, transparent); border-radius: 12px;
  background: color-mix(in srgb, var(--tone) 7%, #0d1122);
  transition: border-color 0.5s, background-color 0.5s;
}
.verdict.passing { --tone: #7fd6c2; }
.verdict.biased { --tone: #ff7d8c; }
.verdict header { display: flex; align-items: center; justify-content: space-between; }
.verdict h2 { margin: 0; font-size: 1.2rem; color: var(--tone); }
.verdict p { margin: 0; font-size: 0.85rem; line-height: 1.35; }
.empty-runs { color: #f2c879; }

/* The bars have all of the ladder's height but for their labels. */
.ladder { --labels: 18px; position: relative; flex: 1; min-height: 70px; margin-top: 6px; }
ol { position: absolute; inset: 0; display: flex; gap: 3px; margin: 0; padding: 0; list-style: none; }
li { flex: 1; display: grid; grid-template-rows: 1fr var(--labels); min-width: 0; text-align: center; }
li small { font-size: 10px; line-height: var(--labels); color: var(--muted-foreground); }
.bar { position: relative; border-radius: 4px; background: rgb(255 255 255 / 4%); }
.bar b {
  position: absolute; inset: auto 0 0; display: grid; align-items: end; min-height: 14px; border-radius: 4px;
  font-size: 10px; line-height: 14px; color: #0d1122; background: #7fd6c2;
}
.failed b { background: #ff7d8c; }
.next .bar { box-shadow: inset 0 0 0 1px var(--tone); }
.next small { color: var(--tone); font-weight: 700; }
.limit {
  position: absolute; z-index: 1; inset: auto 0 calc(var(--labels) + (100% - var(--labels)) * 0.7);
  border-bottom: 1px dashed rgb(255 255 255 / 60%);
  font-size: 10px; line-height: 14px; text-align: end;
}

@media (max-width: 960px) {
  .verdict { margin: 0 16px; }
}
