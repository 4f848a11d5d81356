@import "stet/look";

@palette { color: #d9b56c; gray: cool }

:root {
  --font-heading: "Iowan Old Style", "Palatino Linotype", Palatino, Georgia, serif;
  --radius: 10px;
  --brass: #d9b56c;
  --ivory: #f4efe1;
  --hairline: rgb(217 181 108 / 0.2);
}

body {
  min-height: 100dvh;
  background: radial-gradient(ellipse at 38% 40%, #1b2a35, #090e13 75%);
}
