.latest {
  position: absolute;
  inset: auto 1rem 1rem auto;
  width: 17.5rem;
  padding: 0.5rem;
  border: 1px solid var(--glass-edge);
  border-radius: 0.9rem;
  background: rgb(10 16 27 / 0.94);
  box-shadow: 0 8px 30px rgb(0 0 0 / 0.6);
  animation: develop 0.6s ease-out;
}

.latest img {
  display: block;
  width: 100%;
  max-height: 24vh;
  border-radius: 0.5rem;
  object-fit: cover;
}

footer {
  display: flex;
  align-items: center;
  gap: 0.3rem;
  margin-top: 0.5rem;
}

.caption {
  flex: 1;
  padding-left: 0.25rem;
  color: var(--dim-starlight);
  font-size: 0.8rem;
}

@keyframes develop {
  from { opacity: 0; translate: 0 1rem }
}

/* A narrow window has no room beside the toolbar. */
@media (max-width: 1080px) {
  .latest { inset: 3.75rem 0.75rem auto auto }
}

@media (prefers-reduced-motion: reduce) {
  .latest { animation: none }
}
