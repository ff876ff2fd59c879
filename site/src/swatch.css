.swatch { display: inline-grid; place-items: center; width: 7px; aspect-ratio: 1; border-radius: 50%; }
.swatch:has(b) {
  width: var(--ball-size, 34px);
  background-image: radial-gradient(circle at 32% 26%, rgb(255 255 255 / 35%), transparent 45%, rgb(0 0 0 / 35%));
}
b {
  display: grid; place-content: center; width: 62%; aspect-ratio: 1; border-radius: 50%;
  font-size: 11px; line-height: 1; color: #11142a; background: #f4f5fa;
}
.heavy b { color: white; background: #11142a; }
