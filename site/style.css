@import "stet/look";

@palette { color: #d9b56c; gray: cool }

:root {
  --font-heading: "Iowan Old Style", "Palatino Linotype", Palatino, Georgia, serif;
  --radius: 10px;
  --brass: #d9b56c;
  --ivory: #f4efe1;
  --hairline: rgb(217 181 108 / 0.2);
}

body {
  min-height: 100dvh;
  background: radial-gradient(ellipse at 38% 40%, #1b2a35, #090e13 75%);
}

/* In high contrast, the look gives whatever is chosen the theme's own colors, and lets any of ours
   show through. So the other sheets color those things only outside it. */
@media (forced-colors: active) {
  /* The theme has a color for what's disabled, which is too faint to read if it's also faded. */
  :disabled { opacity: 1 }

  /* Chromium doesn't redraw a button in that color unless a style of the page's changes too. */
  button:disabled:not([aria-pressed="true"], [aria-current="true"]) { color: GrayText; border-style: dashed }
}
