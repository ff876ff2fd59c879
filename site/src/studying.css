.plan { display: grid; gap: 3px; margin: 0; padding: 0; list-style: none; }
.plan li {
  display: flex; align-items: center; gap: 8px; margin: 0; padding: 2px 2px 2px 8px;
  border-radius: 6px; background: var(--card);
}
.plan b { color: #ecc985; }
.plan span { flex: 1; font-size: 0.82rem; line-height: 1.2; }
section .refusal { color: #f2c879; }

.launch { display: flex; align-items: center; gap: 6px; }
.launch .segmented button { padding-inline: 7px; }
.launch .primary { flex: 1; }
