#results {
  display: flex; flex-direction: column; gap: 4px; box-sizing: border-box;
  width: clamp(370px, 42%, 560px); margin: 8px 12px 8px 0; padding: 8px 10px;
  border: 1px solid var(--border); border-radius: 12px; background: #0d1122;
}
header { display: flex; align-items: center; gap: 5px; }
hgroup { flex: 1; min-width: 0; }
h2 { margin: 0; font-size: 1.1rem; line-height: 1.15; }
hgroup p { margin: 0; font-size: 0.82rem; line-height: 1.25; color: #ecc985; }

@media (max-width: 960px) {
  #results { width: auto; margin: 0 8px 10px; }
}
