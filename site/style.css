@import "stet/look";

@palette { color: #5ff0a8; gray: cool }

:root {
  --glass: rgb(6 11 20 / 0.72);
  --glass-edge: rgb(190 230 255 / 0.13);
  --starlight: #e6f1f5;
  --dim-starlight: #a9bcc7;
  --aurora: #6cf5b0;
  --recording: #ff8791;
  --font-heading: "Iowan Old Style", "Palatino Linotype", Palatino, Georgia, serif;
}

html,
body {
  background: #04070f;
  overscroll-behavior: none;
}

main {
  position: fixed;
  inset: 0;
  overflow: hidden;
  color: var(--starlight);
}

/* The sky can be drawn on everywhere but on the controls themselves. */
.masthead {
  position: absolute;
  inset: 0 0 auto;
  display: flex;
  align-items: center;
  justify-content: space-between;
  padding: 1rem 1.1rem 0 1.6rem;
  pointer-events: none;
  user-select: none;
}

.masthead nav {
  display: flex;
  flex: none;
  border: 1px solid var(--glass-edge);
  border-radius: 0.9rem;
  background: var(--glass);
  pointer-events: auto;
}

.masthead button {
  padding-inline: 0.65rem;
  border-radius: 0.85rem;
}

.masthead [aria-pressed="true"] { color: var(--aurora) }

h1 {
  margin: 0;
  font-size: 1.3rem;
  font-style: italic;
  font-weight: 400;
  letter-spacing: 0.02em;
  text-shadow: 0 1px 8px #000;
}

dialog {
  border-color: var(--glass-edge);
  background: #0b121e;
}

dialog h2 {
  font-family: var(--font-heading);
  font-size: 1.35rem;
  font-style: italic;
  font-weight: 400;
}

.toast { background: #0b121e }
.toasts { --toasts-inset: 4.25rem 1rem auto auto }

@media (max-width: 480px) {
  .masthead { padding: 0.75rem 0.75rem 0 1rem }
  h1 { font-size: 1.05rem }

  /* This is the least that a finger can tap easily. */
  button { min-width: 44px; min-height: 44px }
}
