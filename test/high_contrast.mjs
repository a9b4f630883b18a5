#!/usr/bin/env node
// Reads the example's pixels in a light and a dark high-contrast theme, which a page test can't set.
import { withPage } from "./support/chromium.mjs";

// This runs in the page, and gives it ways to measure a picture of itself.
function addTools() {
  const linear = byte => byte <= 10 ? byte / 3294.6 : ((byte / 255 + 0.055) / 1.055) ** 2.4;
  const contrast = (a, b) => (Math.max(a, b) + 0.05) / (Math.min(a, b) + 0.05);
  globalThis.tools = {
    contrast,
    all: selector => [...document.querySelectorAll(selector)],
    // Returns a function that lists how light each pixel in a box is.
    async read(png) {
      const image = await createImageBitmap(new Blob([Uint8Array.from(atob(png), c => c.charCodeAt(0))]));
      const canvas = new OffscreenCanvas(image.width, image.height).getContext("2d");
      canvas.drawImage(image, 0, 0);
      return ({ x, y, width, height }) => {
        const { data } = canvas.getImageData(Math.ceil(x), Math.ceil(y), Math.max(width - 1, 1), Math.max(height - 1, 1));
        return Array.from({ length: data.length / 4 }, (_, i) =>
          0.2126 * linear(data[i * 4]) + 0.7152 * linear(data[i * 4 + 1]) + 0.0722 * linear(data[i * 4 + 2]));
      };
    },
    isLegible: pixels => contrast(pixels.reduce((a, b) => Math.min(a, b)), pixels.reduce((a, b) => Math.max(a, b))) >= 4.5,
    boxOfText(node) {
      const range = new Range();
      range.selectNodeContents(node);
      const line = range.getClientRects()[0];
      return line && { x: line.x, y: line.y + 2, width: line.width, height: line.height - 4 };
    },
  };
}

// This runs in the page too, and lists what's wrong with the example's chart.
async function checkTheExample(png) {
  const { all, boxOfText, contrast, isLegible } = tools, pixels = await tools.read(png), faults = [];
  const expect = (isSo, what) => isSo || faults.push(what);
  const box = element => element.getBoundingClientRect();
  const paper = pixels({ x: 0, y: 0, width: 2, height: 2 })[0];
  const ink = area => pixels(area).filter(one => contrast(one, paper) >= 3).length / pixels(area).length;

  // The middle of a day, which leaves out the line that begins a Monday.
  const scale = box(all(".scale")[0]), dayWidth = scale.width / 63;
  const on = (day, { y, height }) => ({ x: scale.x + day * dayWidth + 2, y, width: dayWidth - 3, height });

  const clashes = all(".track [data-status=clash] svg");
  expect(clashes.length === 2 && clashes.every(one => isLegible(pixels(box(one)))), "a Clash mark is blank");

  // They're a thin line, stripes and solid, so they differ in how much of the band they cover.
  for (const [kind, days, least, most] of [["unsafe", [7, 9, 22], 0.05, 0.25], ["squeezes", [10, 15, 21], 0.3, 0.7], ["safe", [23, 40, 60], 0.85, 1]]) {
    const fits = area => least <= ink(area) && ink(area) <= most;
    expect(days.every(day => fits(on(day, box(all(".rail")[0])))), `the paving's ${kind} days aren't drawn as such`);
    expect(fits(box(all(`.swatch.${kind}`)[0])), `the legend doesn't draw ${kind} days as such`);
  }

  expect(all(".above, .below").every(bar => ink(box(bar)) > 0.85), "a bar of the money left is missing");

  const terrace = box(all(".invoice-band").find(band => band.textContent.includes("Hotel terrace")).querySelector(".bar"));
  const drawn = Array.from({ length: 25 }, (_, i) => 16 + i).filter(day => ink(on(day, terrace)) > 0.1);
  expect(drawn.length === 21 && drawn[0] === 18 && drawn.at(-1) === 38, `the terrace's bar is on days ${drawn}`);

  for (const chosen of all("[role=tab][aria-selected=true], .picked small")) {
    expect(isLegible(pixels(boxOfText(chosen))), `“${chosen.textContent}” can't be read`);
  }

  return faults;
}

// Lists the words that don't stand out from what's behind them.
async function findIllegible(png) {
  const pixels = await tools.read(png), faults = [];
  const texts = document.createTreeWalker(document.body, NodeFilter.SHOW_TEXT);
  while (texts.nextNode()) {
    const text = texts.currentNode, box = tools.boxOfText(text), parent = text.parentElement;
    const isShown = box && parent.checkVisibility() && parent.getBoundingClientRect().width > 1;
    if (isShown && /\w/.test(text.data) && !tools.isLegible(pixels(box))) faults.push(`“${text.data}” can't be read`);
  }
  return faults;
}

// Hides the shapes of one kind, and lists where each kind first is. A shape is anything wordless.
function hideShapes(hidden) {
  const shapes = tools.all("main :not(svg *)").filter(one => one.textContent === "");
  const kindOf = one => `${one.localName === "svg" ? `the icon in ${kindOf(one.parentElement)}` : one.className} ${one.dataset.status ?? ""}`.trim();

  // A blank shape would seem to show if it covered a Monday's line, so those are hidden too.
  for (const one of shapes) one.style.opacity = kindOf(one) === hidden || one.matches(".monday") ? 0 : "";
  const boxes = shapes.map(one => [kindOf(one), one.getBoundingClientRect().toJSON()]);
  return [...new Map(boxes.filter(([, box]) => box.width >= 1 && box.height >= 1).reverse())];
}

// The most that any pixel differs between two pictures, as a contrast from 1 to 21.
async function difference(first, second, { width, height }) {
  const whole = { x: 0, y: 0, width, height };
  const [before, after] = [(await tools.read(first))(whole), (await tools.read(second))(whole)];
  return before.reduce((most, one, i) => Math.max(most, tools.contrast(one, after[i])), 1);
}

await withPage(async ({ send, run, load }) => {
  const picture = async box => (await send("Page.captureScreenshot", { clip: box && { ...box, scale: 1 } })).data;

  async function open(forcedColors, theme) {
    const features = [["forced-colors", forcedColors], ["prefers-color-scheme", theme], ["prefers-reduced-motion", "reduce"]];
    await send("Emulation.setEmulatedMedia", { features: features.map(([name, value]) => ({ name, value })) });
    await load();
    await run(addTools);
  }

  // The kinds of shape whose absence would show by at least this much.
  async function shapesSeen(contrast) {
    const seen = [];
    for (const [kind, box] of await run(hideShapes, null)) {
      const shown = await picture(box);
      await run(hideShapes, kind);
      if (await run(difference, shown, await picture(box), box) >= contrast) seen.push(kind);
      await run(hideShapes, null);
    }
    return seen;
  }

  await open("none", "light");
  const ordinary = await shapesSeen(1.05);
  if (ordinary.length < 20) throw new Error("The chart's shapes weren't found.");

  for (const theme of ["light", "dark"]) {
    await open("active", theme);
    const faults = await run(checkTheExample, await picture());
    const seen = await shapesSeen(3);
    for (const kind of ordinary) if (!seen.includes(kind)) faults.push(`“${kind}” has vanished`);

    for (const screen of [0, 1, 2, 3]) {
      await run(async at => {
        tools.all("[role=tab]")[at].click();
        await new Promise(done => setTimeout(done, 500));
      }, screen);
      faults.push(...await run(findIllegible, await picture()));
    }

    for (const fault of new Set(faults)) console.error(`In the ${theme} theme, ${fault}.`);
    if (faults.length > 0) process.exitCode = 1;
  }
});
