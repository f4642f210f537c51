/* What the whole page shares. Each view has its own styles, in a file beside it. */
@import "stet/look";

@palette { color: #ffc21a; gray: neutral }

:root {
  --sign: #ffc21a;
  --ink: #17181b;
  --slab: #23252a;
  --mo: #5cc8ff;
  --bert: #ff8fa8;
  --fair: #4be3ac;
  --picked: #d5d8de;
  --bread: #f3e4c4;
  --cheese: #ffb31c;
  --pickle: #8ac943;
  --font-size: 15px;
  --font-heading: "Avenir Next Condensed", "Roboto Condensed", "Arial Narrow", "Liberation Sans Narrow", sans-serif;
}

html, body { background: var(--ink) }

/* Otherwise a lunch whose panel needs a scroll bar would move the controls. A touch screen's scroll
   bar takes no room. */
@media not all and (pointer: coarse) {
  html { scrollbar-gutter: stable }
}

body::before {
  content: "";
  display: block;
  height: 8px;
  background: repeating-linear-gradient(-45deg, var(--sign) 0 14px, var(--ink) 14px 28px);
}
