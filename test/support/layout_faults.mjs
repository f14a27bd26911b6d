// This runs in the page, and lists whatever can't be reached or read there, even by scrolling. If a
// dialog is open, it looks just at that.
export function layoutFaults(isUsualFont) {
  const faults = [];
  const dialog = document.querySelector("dialog[open]");
  const root = dialog ?? document.querySelector("main");
  const scroller = dialog ?? document.documentElement;
  const box = (element) => element.getBoundingClientRect();
  const name = (node) => `"${(node.ariaLabel ?? node.textContent).slice(0, 40) || node.type}"`;
  const isShown = (element) =>
    element.checkVisibility({ opacityProperty: true }) && !element.closest(".sr-only");

  // Corners may be rounded, so this tries the middle of each edge.
  function isAllInView(element) {
    const { left, right, top, bottom } = box(element);
    const [x, y] = [(left + right) / 2, (top + bottom) / 2];
    const points = [[x, y], [left + 2, y], [right - 2, y], [x, top + 2], [x, bottom - 2]];
    return points.every((point) => element.contains(document.elementFromPoint(...point)));
  }

  for (const details of root.querySelectorAll("details")) details.open = true;
  if (scroller.scrollWidth > scroller.clientWidth) faults.push("it's wider than the window");

  const controls = [...root.querySelectorAll("button, input, select, summary")].filter(isShown);
  for (const control of controls) {
    const canBeReached = ["start", "center"].some((block) => {
      control.scrollIntoView({ block, inline: "nearest" });
      return isAllInView(control);
    });
    if (!canBeReached) faults.push(`${name(control)} can't be reached`);
    if (control.type === "range" && box(control).width < 48) faults.push("the slider is too short");
  }

  if (isUsualFont && !dialog) {
    const [onward, advice] = [".onward", "#advice"].map((it) => root.querySelector(it));
    for (let y = 0; y < scroller.scrollHeight - innerHeight + 20; y += 20) {
      scroller.scrollTop = y;
      if (box(onward).top < innerHeight && !isAllInView(advice)) {
        faults.push("End year shows without all of the advice");
        break;
      }
    }
  }

  // Scrolled to the end, the bottom bar is in its own place, so nothing should overlap.
  for (const table of root.querySelectorAll(".data-table")) table.scrollTo(0, 0);
  scroller.scrollTop = scroller.scrollHeight;
  const pieces = controls.map((control) => ({ node: control, rect: box(control) }));
  const texts = document.createTreeWalker(root, NodeFilter.SHOW_TEXT);
  while (texts.nextNode()) {
    const node = texts.currentNode;
    if (!node.data.trim() || !isShown(node.parentElement)) continue;
    const range = new Range();
    range.selectNode(node);
    for (const { x, y, width, height } of range.getClientRects()) {
      // A line's box is taller than its letters.
      pieces.push({ node, rect: new DOMRect(x, y + 0.15 * height, width, 0.7 * height) });
    }
  }

  const frames = "button, th, td, .name, .outlook, .offer, .panel, .advisor, .stores, .waking";
  for (const [at, { node, rect: a }] of pieces.entries()) {
    for (let frame = node; (frame = frame.parentElement.closest(frames)); ) {
      const b = box(frame);
      const excess = Math.max(b.left - a.left, a.right - b.right, b.top - a.top, a.bottom - b.bottom);
      if (excess > 1) faults.push(`${name(node)} doesn't fit in its place`);
    }

    for (const { node: other, rect: b } of pieces.slice(0, at)) {
      const across = Math.min(a.right, b.right) - Math.max(a.left, b.left);
      const down = Math.min(a.bottom, b.bottom) - Math.max(a.top, b.top);
      if (across > 1 && down > 1 && !other.contains(node)) {
        faults.push(`${name(node)} overlaps ${name(other)}`);
      }
    }
  }

  return [...new Set(faults)];
}
