@import "stet/look";

@palette { color: #d9ab45; gray: warm }

:root {
  --font-sans: "Iowan Old Style", "Palatino Linotype", Palatino, "Book Antiqua", Georgia, serif;
  --font-heading: var(--font-sans);
  --cream: #f0e4c4;
}

body { background: #24150c }

main {
  position: fixed;
  inset: 0;
  color: var(--cream);
  user-select: none;
}

main > canvas {
  position: absolute;
  inset: 0;
  width: 100%;
  height: 100%;
}

.wood { object-fit: cover }

#desk { cursor: grab; touch-action: none }
#desk.is-holding { cursor: grabbing }

/* The bars lie over the canvas. Their heights are also in src/rules/camera.stet. */
main > header {
  position: absolute;
  inset: 0 0 auto;
  display: flex;
  align-items: center;
  justify-content: space-between;
  gap: 1.5rem;
  height: 76px;
  padding: 0 28px;
  pointer-events: none;
}

h1 {
  margin: 0;
  font-size: 27px;
  font-style: italic;
  font-weight: normal;
  white-space: nowrap;
  text-shadow: 0 2px 6px #000a;
}
