// Runs after stopped_clock.js, and times what the diary keeps in view.
(() => {
  function isInView(element) {
    const [box, leaf] = [element, element.closest(".leaf")].map((each) => each.getBoundingClientRect());
    return Math.max(leaf.top, 0) <= box.top && box.bottom <= Math.min(leaf.bottom, innerHeight);
  }

  // Touches nothing until no timer is left. For each match, it gives its words, whether it was in
  // view when it appeared, and the longest that it stayed in view, in milliseconds.
  window.watchTheDiary = async (selector) => {
    const sightings = new Map();
    for (;;) {
      const stillFor = Math.min(untilNextTimer(), 60000);
      for (const element of document.querySelectorAll(selector)) {
        const isSeen = isInView(element);
        const seen = sightings.get(element) ?? { text: element.textContent, atOnce: isSeen, run: 0, longest: 0 };
        seen.run = isSeen ? seen.run + stillFor : 0;
        seen.longest = Math.max(seen.longest, seen.run);
        sightings.set(element, seen);
      }

      if (untilNextTimer() === Infinity) return [...sightings.values()];
      await passTime(stillFor);
    }
  };
})();
