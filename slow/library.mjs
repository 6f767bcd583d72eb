// Calls the package's own JavaScript or Wasm library. The arguments are its folder, and a file of
// what slow/native.stet printed.
import { deepStrictEqual as same } from "node:assert";
import { readFileSync } from "node:fs";
import { resolve } from "node:path";

const lib = await import(resolve(process.argv[2], "index.js"));
const ofAngles = ["sin", "cos", "tan", "wrap"];
const ofPaths = [...ofAngles, "brightness"];

same(lib.sin(1e22), -0.8522008497671888);
same(lib.Phase.sin({ high: 1e22, low: 0.5 }), -0.4970340746900952);
same(lib.sin(Infinity), NaN);
same(
  ofPaths.map(name => lib[`${name}Path`]([100, -40, 30], 360)),
  [1, 0, Infinity, 1.5707963267948966, 0.5],
);
same(lib.brightnessEachPath([[60], [], [Infinity]], 360), [0.75, 1, NaN]);
same(lib.brightnessPath([30, 17e-12, -29.5], 1e-10), 0.7408773385396461);
same(lib.brightnessPath([0.5, 1e-10], 1), 9.869604401089359e-20);
same(lib.sinPath([30], 360), 0.5);

// All 26 calls give the native results.
for (const line of readFileSync(process.argv[3], "utf8").trim().split("\n")) {
  const bits = BigUint64Array.from(line.split(" "), BigInt);
  const [high, low, wavelength, ...native] = new Float64Array(bits.buffer);
  const singly = [
    ...ofAngles.map(name => lib[name](high)),
    ...ofAngles.map(name => lib.Phase[name]({ high, low })),
    ...ofPaths.map(name => lib[`${name}Path`]([high, low], wavelength)),
  ];
  const inSlices = [
    ...ofAngles.flatMap(name => lib[`${name}Each`]([high])),
    ...ofAngles.flatMap(name => lib[`${name}EachPhase`]([{ high, low }])),
    ...ofPaths.flatMap(name => lib[`${name}EachPath`]([[high, low]], wavelength)),
  ];
  same([singly, inSlices], [native, native], `They differ for ${high}, ${low} and ${wavelength}`);
}
