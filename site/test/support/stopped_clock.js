// Runs before the page does. It stops the page's clock, so that a script says when time passes, and a
// slow machine sees just what a quick one does.
(() => {
  const [realSetTimeout, realClearTimeout] = [setTimeout.bind(window), clearTimeout.bind(window)];
  const timers = new Map();
  let now = 0, lastId = 1e9;
  performance.now = () => now;
  window.clearTimeout = (id) => timers.delete(id) || realClearTimeout(id);
  window.setTimeout = (ring, delay, ...args) => {
    if (!(delay > 0)) return realSetTimeout(ring, delay, ...args);
    timers.set(++lastId, { ring, due: now + delay });
    return lastId;
  };

  // Painting the map would take most of the time, so the page gets a frame only when a script says.
  const nextFrame = requestAnimationFrame.bind(window);
  const painters = new Map();
  window.requestAnimationFrame = (paint) => (painters.set(++lastId, paint), lastId);
  window.cancelAnimationFrame = (id) => painters.delete(id);
  window.giveFrame = async () => {
    for (const [id, paint] of [...painters]) if (painters.delete(id)) paint(now);
    await settle();
  };

  // Waits until the page has answered whatever was done to it. No time passes on its clock.
  window.settle = async () => {
    await new Promise(nextFrame);
    for (const animation of document.getAnimations()) animation.finish();
    await new Promise(nextFrame);
  };

  // These count in milliseconds. With no timer left, the first gives Infinity.
  window.untilNextTimer = () => Math.min(...[...timers.values()].map(({ due }) => due - now));
  window.passTime = async (time) => {
    const end = now + time;
    while (now + untilNextTimer() <= end) {
      now += untilNextTimer();
      for (const [id, { ring, due }] of [...timers]) if (due <= now + 1e-6 && timers.delete(id)) ring();
      await settle();
    }

    now = end;
  };
})();
