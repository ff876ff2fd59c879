label > span { display: flex; justify-content: space-between; width: 100%; }
output { color: #ecc985; font-variant-numeric: tabular-nums; }
input[type="range"] { width: 100%; margin: 0; }

.balls { display: grid; grid-template-columns: repeat(5, 1fr); justify-items: center; gap: 5px; }
.balls button { display: grid; width: auto; padding: 0; border-radius: 50%; }
.balls [aria-pressed="true"] { box-shadow: 0 0 0 2px #0d1122, 0 0 0 3.5px white; }
