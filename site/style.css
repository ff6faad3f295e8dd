@import "stet/look";

@palette { color: #d9ab45; gray: warm }

:root {
  --font-sans: "Iowan Old Style", "Palatino Linotype", Palatino, "Book Antiqua", Georgia, serif;
  --font-heading: var(--font-sans);
  --cream: #f0e4c4;
}

body { background: #24150c }

main {
  position: fixed;
  inset: 0;
  color: var(--cream);
  user-select: none;
}

main > canvas {
  position: absolute;
  inset: 0;
  width: 100%;
  height: 100%;
}

.wood { object-fit: cover }

#desk { cursor: grab; touch-action: none }
#desk.is-holding { cursor: grabbing }
#desk.has-sponge { cursor: none }

/* The bars lie over the canvas. Their heights are also in src/rules/camera.stet. */
main > header {
  position: absolute;
  inset: 0 0 auto;
  display: flex;
  align-items: center;
  justify-content: space-between;
  gap: 1.5rem;
  height: 76px;
  padding: 0 28px;
  pointer-events: none;
}

h1 {
  margin: 0;
  font-size: 27px;
  font-style: italic;
  font-weight: normal;
  white-space: nowrap;
  text-shadow: 0 2px 6px #000a;
}

main > footer {
  position: absolute;
  inset: auto 0 0;
  display: grid;
  grid-template: "hint hint hint" 1fr "tally tools extras" auto / 1fr auto 1fr;
  align-items: center;
  gap: 4px 12px;
  height: 104px;
  padding: 0 28px 18px;
  pointer-events: none;
}

footer button {
  height: 42px;
  border: 1px solid #d9ab4540;
  border-radius: 21px;
  background: #1c0f07cc;
  color: var(--cream);
  font-size: 16px;
  font-weight: normal;
  pointer-events: auto;
}

footer button:hover { border-color: #d9ab45 }
footer button[aria-pressed="true"] { background: var(--cream); color: #3a2210 }

.tools { grid-area: tools; display: flex; gap: 8px }
.tools button { padding: 0 20px }
