aside {
  display: flex; flex-direction: column; gap: 10px; padding: 14px 16px 0; overflow-y: auto;
  scroll-padding-bottom: 100px; /* Keeps the focus out from under the footer. */
  border-inline-end: 1px solid #1e2542; background: #0d1122;
}
h1 { margin: 0 0 4px; font-size: 1.7rem; line-height: 1.15; color: #ecc985; }
aside :global(h2) { margin: 0; font: inherit; font-weight: 500; }
aside :global(p) { margin: 0; font-size: 0.88rem; line-height: 1.4; color: var(--muted-foreground); }
aside :global(section), footer { display: grid; gap: 8px; }
aside :global([role="tablist"]) { flex: none; }
.jobs { display: grid; gap: 12px; margin: 0; padding: 0; }
fieldset { display: contents; }
footer { position: sticky; bottom: 0; margin-top: auto; padding: 8px 0 12px; background: #0d1122; }
footer .segmented { display: flex; }
footer .segmented button { flex: 1; }

aside :global(.buttons) { display: flex; gap: 5px; }
aside :global(.buttons button) { flex: 1; padding-inline: 6px; }

.lessons { display: grid; grid-template-columns: 1fr 1fr; gap: 5px; }
.lessons [aria-pressed="true"] { color: #11142a; background: #ecc985; }
aside .question { min-height: 2.8em; font-style: italic; color: #d5d9ea; }

/* A short window packs the controls closer, so that none has to be scrolled to. */
@media (min-width: 961px) and (max-height: 740px) {
  aside { --ball-size: 28px; gap: 5px; padding-top: 8px; }
  h1 { margin-bottom: 2px; font-size: 1.35rem; }
  aside :global(p) { font-size: 0.8rem; line-height: 1.25; }
  aside :global(section), footer, .jobs { gap: 4px; }
  aside :global(label) { gap: 0; }
  .lessons { grid-template-columns: repeat(3, auto); gap: 3px; }
  .lessons button { padding-inline: 2px; font-size: 0.82rem; }
  aside .question { min-height: 2.5em; }
  footer { padding: 5px 0 8px; border-top: 1px solid #1e2542; }
}

@media (max-width: 960px) {
  aside { display: contents; }
  aside > :global(*) { margin-inline: 16px; }
  hgroup { order: -2; margin-top: 12px; }
  footer { position: static; }
  .jobs { margin-inline: 16px; }
}
