// Turns a plan into a saved game on Hibernia. site/src/helpers.tests explains the notation, and
// reads it for the tests that are written in Stet.
import { readFileSync } from "node:fs";

const winningPlan = readFileSync(new URL("../plans/hibernia.txt", import.meta.url), "utf8").trim();

export function firstYears(count) {
  return winningPlan.split("\n").slice(0, count).join("\n");
}

const latitudes = `north_cap north_barrens north_plains north_tropic equator south_tropic
  south_plains south_barrens south_cap`.split(/\s+/);
const names = { d: "dust", m: "mirror", g: "greenhouse", f: "farm", k: "keep_dusted", h: "hold" };

function ordersIn(word) {
  if (word === ".") return [];
  if (word[0] === "w") return [{ wake: Number(word.slice(1)) }];
  if (word[0] === "r") return Array(Number(word.slice(1))).fill("sell_rations");
  const target = [names[word.at(-2)], latitudes[word.at(-1)]];
  if (word.length === 3) return [{ switch: [...target, word[0] === "+"] }];
  return Array(Number(word[1])).fill({ [word[0] === "+" ? "add" : "remove"]: target });
}

// The saved game after a plan's last line, before that year is ended.
export function savedDuring(plan) {
  const years = plan.split("\n").map((line) => line.trim().split(" ").flatMap(ordersIn));
  const orders = years.flatMap((year) => [...year, "end_year"]).slice(0, -1);
  return JSON.stringify({ world: "hibernia", orders });
}
