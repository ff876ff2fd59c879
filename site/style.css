@import "stet/look";
@palette { color: #d9ae62; gray: cool }

:root { --font-size: 14px; --font-heading: "Iowan Old Style", Palatino, Georgia, serif; }
body { margin: 0; background: #080b18; }

/* The look's grays are tinted to match the night blue that the GPU paints. */
main {
  --background: #0d1122; --card: #121831; --popover: #121831; --border: #262f52;
  --secondary: #1d2545; --muted: #1d2545; --accent: #2a345e; --muted-foreground: #a3abc9;
  display: grid; grid-template-columns: 272px 1fr; height: 100dvh; min-height: 560px;
}

.stage {
  position: relative; min-width: 0; min-height: 0;
  display: grid; grid-template: 1fr clamp(220px, 31%, 340px) / 1fr clamp(290px, 30%, 360px);
}
.stage > * { position: relative; }
.stage > canvas { position: absolute; inset: 0; width: 100%; height: 100%; }

/* The hall gives up some of its room to a study's results. */
.floor { grid-column: 1 / -1; display: flex; min-height: 0; }
#hall { --caption: max(18px, 3dvh); position: relative; flex: 1; margin-bottom: var(--caption); }
#hall.over-copy { cursor: zoom-in; }
#hall > .alert { position: absolute; inset: 40% 20% auto; }

/* A part can be put almost anywhere in the machine, so the caption has a strip below the hall. */
.caption {
  position: absolute; inset: 100% 0 auto; margin: 0; text-align: center; white-space: nowrap; pointer-events: none;
  font: calc(var(--caption) * 0.8) / var(--caption) var(--font-heading); color: #ecc985;
}
.caption span { border-radius: 4px; background: #0d1122; }

.picker {
  position: absolute; inset: 8px auto auto 8px; padding: 8px 12px;
  border: 1px solid var(--border); border-radius: 8px; background: var(--card);
}
.picker:not(:focus-within) { opacity: 0; pointer-events: none; }

/* In their usual corner they would cover the verdict. */
.toasts { --toasts-inset: 1rem 1rem auto auto; }

dialog.notebook { width: min(962px, 94vw); max-width: none; }

/* A narrow window scrolls, with the stage between the title and the controls. */
@media (max-width: 960px) {
  main { grid-template-columns: minmax(0, 1fr); gap: 12px; height: auto; }
  .stage { order: -1; grid-template: auto 240px 220px / minmax(0, 1fr); padding-bottom: 12px; }
  .floor { display: block; }
  #hall { --caption: 18px; height: min(125vw, 62dvh); }
  #hall:has(+ #results) { height: min(125vw, 42dvh); }
}
