.game-heading { display: flex; flex-wrap: wrap; gap: 1rem 3rem; align-items: start }

.title { flex: 3 1 18rem; gap: 0; color: var(--muted-foreground); font-weight: normal }

.title input {
  height: auto;
  padding: 0 0 0.15rem;
  border: 0;
  border-bottom: 1px dashed var(--input);
  border-radius: 0;
  background: none;
  box-shadow: none;
  color: var(--foreground);
  font: 600 2.1rem var(--font-heading);
}

.players { flex: 1 1 20rem; color: var(--muted-foreground) }
.players output { color: var(--foreground); font-weight: 600 }

/* The slider points at a number with a handle's inner edge, so each moves in by half its width. Two
   on one number stay side by side, where either can be grabbed. */
.apart :global(input) { position: relative; inset-inline-start: 8px }
.apart :global(input + input) { inset-inline-start: -8px }

/* The two tracks then overlap, and neither may cover the other's handle. */
.apart :global(input::-webkit-slider-thumb) { position: relative; z-index: 1 }
.apart :global(input::-moz-range-thumb) { position: relative; z-index: 1 }

.scale { display: flex; justify-content: space-between; margin-inline: 16px; font-size: 0.75rem }
.scale span { display: flex; justify-content: center; width: 0 }
.scale .supported { color: var(--primary-text); font-weight: 700 }
