// Runs before the page does. It stops the page's clock, so that a chase can be watched in a moment,
// and a slow machine sees just what a quick one does.
(() => {
  const [realSetTimeout, realClearTimeout] = [setTimeout.bind(window), clearTimeout.bind(window)];
  const timers = new Map();
  let now = 0, lastId = 1e9;
  performance.now = () => now;
  window.clearTimeout = (id) => timers.delete(id) || realClearTimeout(id);
  window.setTimeout = (ring, delay, ...args) => {
    if (!(delay > 0)) return realSetTimeout(ring, delay, ...args);
    timers.set(++lastId, { ring, due: now + delay });
    return lastId;
  };

  // Painting the map would take most of the time, so the page gets no frames.
  const nextFrame = requestAnimationFrame.bind(window);
  window.requestAnimationFrame = () => 0;

  window.settle = async () => {
    for (let frame = 0; frame < 2; frame++) await new Promise(nextFrame);
    for (const animation of document.getAnimations()) animation.finish();
  };

  function isInView(element) {
    const [box, leaf] = [element, element.closest(".leaf")].map((each) => each.getBoundingClientRect());
    return Math.max(leaf.top, 0) <= box.top && box.bottom <= Math.min(leaf.bottom, innerHeight);
  }

  // Touches nothing until no timer is left. For each match, it gives its words, whether it was in
  // view when it appeared, and the longest that it stayed in view, in milliseconds.
  window.watchTheDiary = async (selector) => {
    const sightings = new Map();
    for (;;) {
      await settle();
      const [id, next] = [...timers].sort(([, a], [, b]) => a.due - b.due)[0] ?? [];
      const stillFor = next ? next.due - now : 60000;
      for (const element of document.querySelectorAll(selector)) {
        const isSeen = isInView(element);
        const seen = sightings.get(element) ?? { text: element.textContent, atOnce: isSeen, run: 0, longest: 0 };
        seen.run = isSeen ? seen.run + stillFor : 0;
        seen.longest = Math.max(seen.longest, seen.run);
        sightings.set(element, seen);
      }

      if (!next) return [...sightings.values()];
      timers.delete(id);
      now = next.due;
      next.ring();
    }
  };
})();
