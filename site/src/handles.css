/* A handle's font size is the machine's radius, so that it can be sized in ems. */
.handle {
  position: absolute; display: grid; place-items: center;
  width: 28px; height: 28px; min-height: 0; padding: 0; border-radius: 50%;
  translate: -50% -50%; cursor: grab; touch-action: none; background: none;
}
.handle:disabled { pointer-events: none; }
.handle:active { cursor: grabbing; }
.handle::after {
  content: ""; box-sizing: border-box; width: 12px; height: 12px; border-radius: 50%;
  border: 2px solid #ecc985; background: #11142a; transition: opacity 0.2s, scale 0.2s;
}
.handle:hover::after { scale: 1.15; opacity: 1; }

.outer { width: 0.44em; height: 0.44em; }
.outer::after { position: absolute; inset: 0; width: auto; height: auto; border: 1.5px dashed #ecc985; background: none; opacity: 0.45; }
.aim::after { border-color: #9fc4ff; box-shadow: 0 0 0 2px rgb(17 20 42 / 60%); }
.aim-cone { position: absolute; translate: 0 -50%; transform-origin: left; overflow: visible; pointer-events: none; }
.aim-cone path { fill: rgb(159 196 255 / 18%); stroke: #9fc4ff; stroke-width: 1.5px; vector-effect: non-scaling-stroke; }
