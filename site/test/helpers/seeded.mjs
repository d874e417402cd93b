// Random choices that are the same in every run.

// Gives a function that picks a whole number below a limit.
export function number_picker(seed) {
  return (limit) => (seed = (seed * 48_271) % 2_147_483_647) % limit;
}

// Gives a function that picks an item.
export function picker(seed) {
  const below = number_picker(seed);
  return (items) => items[below(items.length)];
}
