/* The rack's rows are bare balls, each under a clear handle that covers it. */
section :global(.rack) { display: grid; grid-template-columns: repeat(5, 1fr); justify-items: center; gap: 5px; }
section :global(.sortable-row) {
  position: relative; display: grid; min-height: 0; padding: 0;
  border: 0; border-radius: 50%; background: none;
}
section :global(.sortable-handle) {
  position: absolute; inset: 0; width: 100%; height: 100%; min-width: 0; min-height: 0; margin: 0;
  border-radius: 50%; color: transparent; background: none;
}
:global(fieldset:disabled) section :global(.rack) { opacity: 0.5; pointer-events: none; }
