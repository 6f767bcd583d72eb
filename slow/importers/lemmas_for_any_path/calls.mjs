import * as lib from "./out/js/index.js";

console.log(lib.swapped([60], [-60], 360), lib.rotated([50, -5], 360));
