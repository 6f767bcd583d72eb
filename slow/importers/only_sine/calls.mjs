import * as lib from "./out/js/index.js";

console.log(lib.field([30], 360));
