import * as lib from "./out/js/index.js";

console.log(lib.pixel([30, 17e-12, -29.5], 1e-10), lib.pixel([0.5, 1e-10], 1));
