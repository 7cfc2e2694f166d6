@import "stet/look";
@import "./styles/frame.css";
@import "./styles/timeline.css";
@import "./styles/lanes.css";
@import "./styles/sidebar.css";
@import "./styles/editor.css";
@import "./styles/system.css";
@import "./styles/narrow.css";

@palette { color: #222222; gray: neutral; buttons: ink }

/* Color means a clash. Everything else is a pure gray. */
:root {
  --clash: light-dark(#d92d14, #ff6b4f);
  --clash-wash: light-dark(#d92d141f, #ff6b4f2b);

  --ink: light-dark(#171717, #f2f2f2);
  --faint-ink: light-dark(#666666, #a3a3a3);
  --paper: light-dark(#ffffff, #181818);
  --desk: light-dark(#f3f3f3, #0d0d0d);
  --rule: light-dark(#dedede, #343434);
  --grid: light-dark(#0000000f, #ffffff12);
  --chosen: light-dark(#3a3a3a, #dcdcdc);
  --shade-0: light-dark(#b4b4b4, #666666);
  --shade-1: light-dark(#999999, #7e7e7e);
  --shade-2: light-dark(#cecece, #505050);

  --background: var(--paper);
  --foreground: var(--ink);
  --primary: var(--ink);
  --ring: var(--ink);
  --radius: 6px;
  --font-size: 14px;
  --spacing: 3.5px;

  /* Stet's look would make these red, green and amber. */
  --destructive: var(--ink);
  --destructive-fill: var(--ink);
  --destructive-foreground: var(--paper);
  --destructive-hover: var(--chosen);
  --destructive-soft: var(--desk);
  --success: var(--ink);
  --success-mark: var(--ink);
  --success-soft: var(--desk);
  --warning: var(--ink);
  --warning-mark: var(--ink);
  --warning-soft: var(--desk);
}
