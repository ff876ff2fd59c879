.buttons { display: flex; gap: 5px; }
.buttons button { flex: 1; }
