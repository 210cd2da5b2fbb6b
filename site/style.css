@import "stet/look";

@palette { color: #ff4f9a }

:root {
  --radius: 10px;
  --panel: #151126;
  --edge: #2c2646;
  --soft: #aaa5c8;
  --pink: #ff4f9a;
  --gold: #ffc247;
  --mint: #6ef0b0;
  --serif: "Iowan Old Style", "Palatino Linotype", Palatino, Georgia, "Liberation Serif", serif;
}

body { background: #0a0814; }

/* The colors of the tubes. The first three are the ones that get lit. */
.gas-0 { --gas: #ff4f9a; }
.gas-1 { --gas: #35d6ff; }
.gas-2 { --gas: #ffc247; }
.gas-3 { --gas: #6ef08a; }
.gas-4 { --gas: #b28bff; }
.gas-5 { --gas: #ff7d47; }
.gas-6 { --gas: #f2f0ff; }
.gas-7 { --gas: #5c85ff; }
.gas-8 { --gas: #d6f542; }
.gas-9 { --gas: #f9a8e4; }
