// Runs after stopped_clock.js, and notes what's drawn on the map.
(() => {
  const pens = CanvasRenderingContext2D.prototype;
  const blankFrame = () => ({ words: [], faces: [], tails: [] });
  let frame = blankFrame(), outline, plate, corners;

  function watch(method, note) {
    const real = pens[method];
    pens[method] = function (...args) {
      if (this.canvas.id === "scene") note(this, ...args);
      return real.apply(this, args);
    };
  }

  // The canvas is stretched over the map's box, however many pixels it has each way.
  function onMap(pen, x, y) {
    const pixel = pen.getTransform().transformPoint({ x, y });
    return [(pixel.x * 1000) / pen.canvas.width, (pixel.y * 660) / pen.canvas.height];
  }

  watch("clearRect", () => (frame = blankFrame()));
  watch("roundRect", (pen, x, y, w, h) => (outline = [...onMap(pen, x, y), ...onMap(pen, x + w, y + h)]));
  watch("fill", (pen) => (plate = { outline, color: pen.fillStyle }));
  watch("fillText", (pen, text, x, y) => {
    const { actualBoundingBoxLeft: left, actualBoundingBoxRight: right } = pen.measureText(text);
    const { actualBoundingBoxAscent: up, actualBoundingBoxDescent: down } = pen.measureText(text);
    const bounds = [...onMap(pen, x - left, y - up), ...onMap(pen, x + right, y + down)];
    frame.words.push({ text, bounds, ink: pen.fillStyle, plate });
  });

  // A villager's face is the only disc of its size, as the pot of gold is the only oval of its own, and
  // a bubble's tail is the only white triangle.
  watch("ellipse", (pen, x, y, across, down) => {
    if (across === 11 && down === 11) frame.faces.push([...onMap(pen, x - 11, y - 11), ...onMap(pen, x + 11, y + 11)]);
    if (across === 18 && down === 13) frame.pot = onMap(pen, 0, 0);
  });
  watch("beginPath", () => (corners = []));
  watch("lineTo", (pen, x, y) => corners.push(onMap(pen, x, y)));
  watch("fill", (pen) => corners.length === 3 && pen.fillStyle === "#ffffff" && frame.tails.push(corners));

  // Has the map painted afresh. Gives its words in the order of drawing, its faces, the pot of gold
  // and the tails of the bubbles.
  window.lookAtTheMap = async () => {
    await giveFrame(); // A new map's first frame has everyone where they were when it opened.
    frame = blankFrame();
    await giveFrame();
    return frame;
  };
})();
