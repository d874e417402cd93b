.guide {
  width: min(50rem, 100vw - 1.5rem);
  max-width: none;
}

.parts {
  display: flex;
  flex-wrap: wrap;
  align-items: start;
  gap: 1.5rem 3rem;
  margin-top: 1.25rem;
}

.topics {
  display: grid;
  flex: 3 1 18rem;
  gap: 1.4rem;
}

h3 {
  display: flex;
  align-items: center;
  gap: 0.5rem;
  margin: 0 0 0.3rem;
  color: var(--aurora);
  font-size: 1rem;
}

p {
  margin: 0;
  line-height: 1.55;
}

.keys {
  flex: 2 1 15rem;
  margin: 0;
  color: var(--dim-starlight);
  font-size: 0.85rem;
}

@media (hover: none) {
  .keys { display: none }
}
