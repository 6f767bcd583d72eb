import * as lib from "./out/js/index.js";

const names = ["sin", "cos", "tan", "wrap", "brightness"];
console.log(
  ...names.map(name => lib[`${name}Path`]([100, -40, 30], 360)),
  ...lib.brightnessEachPath([[60], [], [Infinity]], 360),
);
