.latest {
  position: absolute;
  inset: auto 1rem 1rem auto;
  width: 17.5rem;
  padding: 0.5rem;
  border: 1px solid var(--glass-edge);
  border-radius: 0.9rem;
  background: rgb(10 16 27 / 0.94);
  box-shadow: 0 8px 30px rgb(0 0 0 / 0.6);
  animation: develop 0.6s ease-out;
}

.thumbnail {
  display: block;
  width: 100%;
  padding: 0;
  overflow: hidden;
  border-radius: 0.5rem;
}

.thumbnail img {
  display: block;
  width: 100%;
  max-height: 22vh;
  object-fit: cover;
}

.legend {
  display: flex;
  align-items: center;
  gap: 0.3rem;
  margin-top: 0.5rem;
}

.caption {
  flex: 1;
  padding-left: 0.25rem;
  color: var(--dim-starlight);
  font-size: 0.8rem;
}

.album {
  width: min(55rem, 100vw - 1.5rem);
  max-width: none;
  padding: 0.75rem 1rem 1rem;
}

.album > * { margin-block: 0.5rem 0 }
.album > header { margin: 0 }

.enlargement {
  height: clamp(9rem, 100dvh - 17rem, 33rem);
  overflow: hidden;
  border-radius: 0.5rem;
  background: #04070f;
}

.strip {
  display: flex;
  gap: 0.5rem;
  padding: 0.25rem;
  overflow-x: auto;
}

.strip .thumbnail { flex: none; width: 5.5rem; opacity: 0.65 }
.strip .thumbnail img { height: 3.4rem }
.strip [aria-pressed="true"] { box-shadow: 0 0 0 2px var(--aurora); opacity: 1 }

.nothing {
  padding: 3rem 1rem;
  color: var(--dim-starlight);
  text-align: center;
}

@keyframes develop {
  from { opacity: 0; translate: 0 1rem }
}

/* A narrow window has no room beside the toolbar, so a smaller card goes above it. */
@media (max-width: 1200px) {
  .latest {
    inset: auto 0.5rem calc(8rem + var(--panel-room, 0rem) + env(safe-area-inset-bottom)) auto;
    display: flex;
    gap: 0.4rem;
    width: min(21rem, 100vw - 1rem);
  }

  .latest .thumbnail { flex: none; width: 4.2rem }
  .latest img { height: 3rem }
  .latest .legend { flex: 1; margin: 0 }
}

/* A curtain's settings come between the toolbar and the card, in one row or two. */
.raised { --panel-room: 3.85rem }

@media (max-width: 540px) {
  .raised { --panel-room: 6.6rem }
}

/* With no room above them, the card waits until they're closed. */
@media (max-width: 540px) and (max-height: 360px) {
  .raised { display: none }
}

/* Here the toolbar has two rows of full height. */
@media (max-width: 460px) and (min-height: 481px) {
  .latest { bottom: calc(11.5rem + var(--panel-room, 0rem) + env(safe-area-inset-bottom)) }
}

@media (prefers-reduced-motion: reduce) {
  .latest { animation: none }
}
