.dock {
  position: absolute;
  inset: auto 0 0;
  display: grid;
  justify-items: center;
  gap: 0.55rem;
  padding: 0 0.5rem max(0.9rem, env(safe-area-inset-bottom));
  pointer-events: none;
  user-select: none;
}

.hint {
  margin: 0;
  padding: 0.2rem 0.8rem;
  border-radius: 1rem;
  background: rgb(6 11 20 / 0.55);
  font-size: min(0.85rem, 3.3vw);
  text-align: center;
}

.bar {
  display: flex;
  align-items: center;
  gap: min(0.6rem, 1vw);
  padding: 0.35rem min(0.6rem, 1.2vw);
  border: 1px solid var(--glass-edge);
  border-radius: 1.4rem;
  background: var(--glass);
  pointer-events: auto;
}

.cluster { display: flex }

.tool {
  display: grid;
  justify-items: center;
  gap: 0.2rem;
  width: min(3.7rem, (95vw - 4.7rem) / 8);
  padding: 0.5rem 0 0.4rem;
  border-radius: 0.9rem;
  color: var(--dim-starlight);
  font-size: min(0.72rem, 3vw);
  white-space: nowrap;
}

.tool :global(svg) { width: 1.25rem; height: 1.25rem }
.tool:hover:enabled { color: var(--starlight) }
.tool:disabled { opacity: 0.4 }

.tool[aria-pressed="true"]:enabled {
  background: rgb(108 245 176 / 0.13);
  color: var(--aurora);
}

.timer {
  margin-right: 0.8rem;
  color: var(--recording);
  font-variant-numeric: tabular-nums;
  font-weight: 600;
}

.shutter {
  display: grid;
  flex: none;
  place-items: center;
  width: 3.4rem;
  height: 3.4rem;
  border-radius: 50%;
  background: var(--starlight);
  box-shadow: inset 0 0 0 2px var(--starlight), inset 0 0 0 5px #0a101b;
  color: #0a101b;
  touch-action: none;
  transition: background 0.15s;
  -webkit-touch-callout: none;
}

.shutter :global(svg) { width: 1.6rem; height: 1.6rem }
.shutter[aria-pressed="true"] { background: var(--recording) }

/* One row would make the buttons too narrow to tap, so Undo and those after it go on a second. */
@media (max-width: 460px) {
  .bar {
    display: grid;
    grid-template-columns: 4fr 1fr;
    justify-items: center;
    gap: 0.25rem 0;
  }

  .cluster:last-child { grid-column: span 2; justify-self: stretch }
  .tool { flex: auto; width: min(4.2rem, 18vw) }
}

/* In a window that's short as well, the two rows mustn't cover the sky. */
@media (max-width: 460px) and (max-height: 480px) {
  .dock { gap: 0.2rem; padding-bottom: max(0.25rem, env(safe-area-inset-bottom)) }
  .bar { gap: 0; padding-block: 0.1rem }
  .tool { gap: 0; padding-block: 0.2rem }
  .shutter { width: 44px; height: 44px }
}
