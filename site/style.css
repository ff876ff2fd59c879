@import "stet/look";
@palette { color: #d9ae62; gray: cool }

:root { --font-size: 14px; --font-heading: "Iowan Old Style", Palatino, Georgia, serif; }
body { margin: 0; background: #080b18; }

main { display: grid; grid-template-columns: 272px 1fr; height: 100dvh; }
.stage { position: relative; display: grid; grid-template: 1fr clamp(220px, 31%, 340px) / 1fr 320px; min-width: 0; }
.stage > * { position: relative; }
.stage > canvas { position: absolute; inset: 0; width: 100%; height: 100%; }
#hall { grid-column: 1 / -1; }
#hall > .alert { position: absolute; inset: 40% 20% auto; }
#hall.over-copy { cursor: zoom-in; }
.caption {
  position: absolute; margin: 0; translate: -50% -5.6em; white-space: nowrap; pointer-events: none;
  font-family: var(--font-heading); color: #ecc985; text-shadow: 0 0 6px #080b18;
}
dialog.notebook { width: min(950px, 94vw); max-width: none; }
