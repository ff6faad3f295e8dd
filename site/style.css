@import "stet/look";

@palette { color: #d9ab45; gray: warm }

:root {
  --font-sans: "Iowan Old Style", "Palatino Linotype", Palatino, "Book Antiqua", Georgia, serif;
  --font-heading: var(--font-sans);
  --cream: #f0e4c4;
}

body { background: #24150c }

main {
  position: fixed;
  inset: 0;
  color: var(--cream);
  user-select: none;
}

main > canvas {
  position: absolute;
  inset: 0;
  width: 100%;
  height: 100%;
}

.wood { object-fit: cover }

#desk { cursor: grab; touch-action: none }
#desk:focus-visible { outline: 2px solid #d9ab4590; outline-offset: -4px }
#desk.is-holding { cursor: grabbing }
#desk.has-sponge { cursor: none }

/* The bars lie over the canvas. Their heights are also in src/rules/camera.stet. */
main > header {
  position: absolute;
  inset: 0 0 auto;
  display: flex;
  align-items: center;
  justify-content: space-between;
  gap: 1.5rem;
  height: 76px;
  padding: 0 28px;
  pointer-events: none;
}

h1 {
  margin: 0;
  font-size: 27px;
  font-style: italic;
  font-weight: normal;
  white-space: nowrap;
}

/* A pale flap can pass behind any of these. */
main > header, main > footer { isolation: isolate }
h1, header ol, .remark { position: relative }

:is(h1, header ol, .remark)::before {
  content: "";
  position: absolute;
  inset: 0;
  z-index: -1;
  border-radius: 6px;
  background: #1c0f07d9;
  box-shadow: 0 0 10px 10px #1c0f07d9;
}

main > footer {
  position: absolute;
  inset: auto 0 0;
  display: grid;
  grid-template: "hint hint hint" 1fr "sound tools books" auto / 1fr auto 1fr;
  align-items: center;
  gap: 4px 12px;
  height: 104px;
  padding: 0 28px 18px;
  pointer-events: none;
}

footer button {
  height: 42px;
  border: 1px solid #d9ab4540;
  border-radius: 21px;
  background: #1c0f07cc;
  color: var(--cream);
  font-size: 16px;
  font-weight: normal;
  pointer-events: auto;
}

footer button:hover { border-color: #d9ab45 }
footer button[aria-pressed="true"] { background: var(--cream); color: #3a2210 }

.tools { grid-area: tools; display: flex; gap: 8px }
.tools button { padding: 0 20px }
.key { opacity: 0.7 }
.key kbd kbd { border-color: currentcolor; background: none; color: inherit }
.key kbd { color: inherit }

.sound { grid-area: sound; justify-self: start; padding: 0 18px }
.books { grid-area: books; justify-self: end; display: flex; gap: 8px }
.books button { padding: 0 18px }

.remark {
  grid-area: hint;
  justify-self: center;
  margin: 0;
  font-size: 17px;
  font-style: italic;
  line-height: 1.2;
  text-align: center;
}

/* The keys are listed while the keyboard is on the board. */
#keys {
  position: absolute;
  inset: auto auto 72px 16px;
  display: none;
  margin: 0;
  padding: 10px 14px;
  border-radius: 8px;
  background: #1c0f07e0;
  font-size: 15px;
  list-style: none;
  pointer-events: none;
}

#desk:focus-visible ~ #keys { display: block }

/* The widget lists the newest first, and they should read in the order that things happened. */
.toasts { --toasts-inset: auto 16px 76px auto; width: 216px }
.toasts:popover-open { display: flex; flex-direction: column-reverse }
.toast { flex: none }

.toast, dialog {
  border: 1px solid #d9ab4580;
  background: #24140a;
  color: var(--cream);
  font-size: 16px;
}

dialog.album { width: min(860px, 100vw - 16px); max-width: none; padding: 16px }

/* The bars change their heights at these limits, so src/rules/camera.stet has to have the same ones.
   They're halves so that a zoomed window, whose size isn't whole, counts as the nearest whole size. */
@media (width < 759.5px), (height < 499.5px) {
  h1 { font-size: 22px }
  .remark { font-size: 15px }
  .tools button { padding: 0 14px }
  .key { display: none }
  .books button, .sound { width: 42px; padding: 0 }
  .word { position: absolute; width: 1px; height: 1px; overflow: hidden; clip-path: inset(50%) }
}

@media (width < 759.5px) and (height >= 499.5px) {
  main > header { flex-direction: column; justify-content: center; gap: 12px; height: 108px; padding: 0 }
  main > footer { gap: 8px; height: 124px; padding: 0 12px 18px }
  #keys { bottom: 132px }
  .toasts { --toasts-inset: auto 16px 132px auto }
}

@media (height < 499.5px) and (width >= 639.5px) {
  main > header { gap: 8px; height: 44px; padding: 0 12px }
  main > footer { grid-template: "sound tools hint books" 1fr / auto auto 1fr auto; height: 52px; padding: 0 12px }
}

@media (height < 499.5px) and (width < 639.5px) {
  h1 { font-size: 18px }
  main > header { flex-direction: column; justify-content: center; gap: 4px; height: 60px; padding: 0 }
  main > footer { gap: 4px 8px; height: 92px; padding: 0 12px 6px }
  #keys { bottom: 96px }
  .toasts { --toasts-inset: auto 16px 96px auto }
}

/* The other limits are whole, since they leave the bars' heights alone and the camera ignores them.
   With less room than this, the album's button is only its picture. */
@media (max-width: 959px) {
  .open-album .key { display: none }
  .open-album .word { position: absolute; width: 1px; height: 1px; overflow: hidden; clip-path: inset(50%) }
  .books .open-album { width: 42px; padding: 0 }
}

@media (max-width: 419px) {
  .tools svg { display: none }
}

@media (max-width: 359px) {
  main > footer { column-gap: 4px; padding-inline: 8px }
  .tools, .books { gap: 4px }
  .tools button { padding: 0 10px }
}
