.panel {
  display: flex;
  flex-wrap: wrap;
  align-items: center;
  width: min(35.5rem, 100vw - 1rem);
  padding: 0.2rem 0.3rem;
  border: 1px solid var(--glass-edge);
  border-radius: 1.1rem;
  background: var(--glass);
  color: var(--dim-starlight);
  font-size: 0.72rem;
  pointer-events: auto;
}

/* The words lie over the top of the slider, so that all of its height can be touched. */
.slider {
  position: relative;
  flex: 1 1 0;
  margin-inline: 0.5rem;
}

.slider input {
  display: block;
  width: 100%;
  height: 44px;
  margin: 0;
  padding: 16px 0 0;
  touch-action: none;
}

.reading {
  position: absolute;
  inset: 0.15rem 0 auto;
  display: flex;
  justify-content: space-between;
  pointer-events: none;
}

.reading b { color: var(--starlight); font-variant-numeric: tabular-nums }

.colors { display: flex }

.color {
  display: grid;
  flex: auto;
  place-content: center;
  justify-items: center;
  gap: 0.1rem;
  width: 3.5rem;
  height: 44px;
  border-radius: 0.8rem;
}

.color::before {
  width: 1.5rem;
  height: 0.85rem;
  border-radius: 0.25rem;
  background: linear-gradient(var(--above), var(--below, #3fdc78));
  content: "";
}

.color-classic { --above: #b8304f }
.color-green { --above: #17693a }
.color-crimson { --above: #7a1428; --below: #f03a55 }
.color-violet { --above: #8447e0 }
.color:hover { color: var(--starlight) }
.color[aria-pressed="true"] { background: rgb(108 245 176 / 0.13); color: var(--aurora) }

.close { width: 44px; height: 44px; border-radius: 0.8rem }

/* The sliders get a row to themselves. */
@media (max-width: 540px) {
  .panel { width: min(22rem, 100vw - 1rem) }
  .slider { flex-basis: 40% }
  .colors { flex: 1 }
}
