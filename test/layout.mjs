#!/usr/bin/env node
// With fonts from 16 to 24 pixels, in windows of 390 by 600 or more, every control can be reached
// and every row read. With the usual font, all of the advice shows whenever End year does.
// For a longer search, set DRAWS to the number of windows to draw for each scene.
import { withTab } from "./support/browser.mjs";
import { layoutFaults } from "./support/layout_faults.mjs";
import { firstYears, savedDuring } from "./support/plans.mjs";
import { smallLaptopsWithLargeFonts } from "./support/windows.mjs";

// The farms can feed everyone, but the last 70 have been left asleep.
const nearlyWon = firstYears(23).replace(" w70", "");

// Most bands have farms or aid, and the South Barrens have a warning beside all three kinds of aid.
const crowded = savedDuring(`${firstYears(18)}\n-6m7 -3g7 +k7 +h7 +6m0\n.`);

// Each scene has the part of the page that `fills` names at its fullest. It opens `saved`, clicks
// any `press`, and waits for the words in `shows`, to be sure that the plan still gets there.
const scenes = [
  {
    fills: "the top bar, with the notice of an unreadable save",
    saved: "garbage",
    shows: "couldn't be read",
  },
  {
    fills: "the shop, with all four things on offer",
    saved: savedDuring(`${firstYears(5)}\n-2m4`),
    shows: "Sow for 30",
  },
  {
    fills: "the bottom bar, with both the note on a sale and the bill",
    saved: savedDuring("+k0 +k1 +k2 +k3 +k4 +k5 w99"),
    shows: "a sale must leave",
  },
  { fills: "the list of bands", saved: crowded, shows: "Refreezes in 3 years" },
  {
    fills: "the stores, with five figures of credits and four of rations",
    saved: savedDuring(`${nearlyWon}${"\n.".repeat(17)} r50`),
    shows: "10,071",
  },
  {
    fills: "the advice, with hunger and the wordiest remedy for a flood",
    saved: savedDuring(`${nearlyWon}\n.\n.\n+6m3 +6m5 +4g3 +4g5 +k0 r45\n+h3 r10`),
    press: "#band-north_tropic",
    shows: "all but the held mirrors",
  },
  {
    fills: "the band's panel, with a long heading, every line of the chart and wordy buttons",
    saved: savedDuring(
      `${firstYears(16)}\n+2f3 -1g6 -4g3 +h3 r7\n+h1 w35 +k6 w40 +h2\nw7 r4 w37 +5f7\n+h0 r1 r8 +h5`,
    ),
    press: "#band-north_barrens",
    shows: "Needs thawed ground",
  },
  {
    fills: "the ending, with all three buttons",
    saved: savedDuring("r12\n."),
    shows: "Go back 5 years",
  },
  {
    fills: "the choice of a world, with its warning",
    saved: crowded,
    press: "[aria-label='New game']",
    shows: "Choosing one ends",
  },
  { fills: "the logbook", saved: crowded, press: "[aria-label=Logbook]", shows: "In store" },
  { fills: "Help", saved: crowded, press: "[aria-label=Help]", shows: "Back to the planet" },
];

// The draws are the same on every run.
let seed = 1;
const draw = (low, high) => low + ((seed = (seed * 48271) % 2147483647) % (high - low + 1));

// A layout is tightest just past the width where it takes over, in pixels or in ems.
function windows() {
  const sizes = [...smallLaptopsWithLargeFonts];
  for (const font of [16, 20, 24]) {
    const widths = [390, ...[640, 1000, 1180].flatMap((it) => [it + 1, (it * font) / 16 + 1])];
    for (const width of new Set(widths)) {
      for (const height of new Set([600, (600 * font) / 16])) sizes.push({ font, width, height });
    }
  }

  for (let count = 0; count < (process.env.DRAWS ?? 15); count++) {
    const font = Math.max(16, draw(14, 24));
    sizes.push({ font, width: draw(390, draw(500, 2600)), height: draw(600, draw(700, 1500)) });
  }

  // A touch screen has larger controls.
  return sizes.flatMap((size) => [size, { ...size, isTouch: true }]);
}

await withTab(async (tab) => {
  for (const { fills, saved, press, shows } of scenes) {
    await tab.open(saved);
    if (press) await tab.run((selector) => document.querySelector(selector).click(), press);
    await tab.until((text) => document.body.innerText.includes(text), shows);
    for (const size of windows()) {
      await tab.setWindow(size);
      const faults = await tab.run(layoutFaults, size.font === 16);
      if (faults.length === 0) continue;
      console.error(`In ${fills}, at ${JSON.stringify(size)}: ${faults.slice(0, 4).join(", ")}`);
      process.exitCode = 1;
    }
  }
});
