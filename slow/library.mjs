// Calls the package's own JavaScript or Wasm library, whose folder is the argument.
import { deepStrictEqual as same } from "node:assert";
import { resolve } from "node:path";

const lib = await import(resolve(process.argv[2], "index.js"));
const ofPaths = ["sin", "cos", "tan", "wrap", "brightness"];

same(lib.sin(1e22), -0.8522008497671888);
same(lib.Phase.sin({ high: 1e22, low: 0.5 }), -0.4970340746900952);
same(lib.sin(Infinity), NaN);
same(
  ofPaths.map(name => lib[`${name}Path`]([100, -40, 30], 360)),
  [1, 0, Infinity, 1.5707963267948966, 0.5],
);
same(lib.brightnessEachPath([[60], [], [Infinity]], 360), [0.75, 1, NaN]);
same(lib.brightnessPath([30, 17e-12, -29.5], 1e-10), 0.7408773385396461);
same(lib.brightnessPath([0.5, 1e-10], 1), 9.869604401089359e-20);
same(lib.sinPath([30], 360), 0.5);
