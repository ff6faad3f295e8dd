ol {
  display: flex;
  align-items: center;
  gap: 9px;
  margin: 0;
  padding: 0;
  list-style: none;
}

li {
  display: grid;
  grid-template: auto auto auto / auto auto;
  align-items: center;
  column-gap: 2px;
  margin: 0;
  font-size: 14px;
  line-height: 1.2;
  white-space: nowrap;
  text-shadow: 0 1px 3px #000;
}

li.is-found { column-gap: 8px; margin-right: 7px; animation: found 1.6s ease-out }

.swatch {
  grid-row: 1 / -1;
  display: grid;
  width: 26px;
  height: 34px;
  place-items: center;
  border: 1px dashed #f0e4c470;
  border-radius: 2px;
  color: #f0e4c4b0;
}

.is-found .swatch { place-items: end stretch; border-style: solid; box-shadow: 0 0 0 1px #f0e4c450 }
.title { align-self: end }
.share { align-self: start; color: #d8c49a; font-size: 13px; font-variant-numeric: tabular-nums }

.creatures { grid-area: 3 / 2; display: flex; gap: 3px; font-size: 16px }
li:not(.is-found) .creatures { grid-row: 1 / -1; flex-direction: column }
.mark, .fate { display: flex }
.mark { pointer-events: auto }
.fate > :global(svg) { width: 1em; height: 1em; stroke-width: 2.5 }
.fate-hidden { color: #b3a486 }
.fate-torn { color: #ff9478 }
.fate-rescued { border-radius: 50%; background: #a9d97c; color: #14240a }

@keyframes found {
  from { filter: drop-shadow(0 0 12px #ffd966) brightness(1.8) }
}

/* With less room, each leaf is just its swatch, its share and its creatures. The height is
   where the bars get shorter, and style.css says why it's a half. */
@media (max-width: 1179px), (height < 499.5px) {
  .title, .verb { position: absolute; width: 1px; height: 1px; overflow: hidden; clip-path: inset(50%) }
  .share { grid-row: 1 / 3; align-self: center }
  .creatures { gap: 1px; font-size: 14px }
  li.is-found { column-gap: 4px; margin-right: 0 }
  .swatch { width: 18px; height: 24px }
}

@media (max-width: 439px) {
  ol { gap: 4px }
  li { column-gap: 1px }
  li.is-found { column-gap: 3px }
  .swatch { width: 14px; height: 20px }
  .share { font-size: 11px }
  .creatures { font-size: 12px }
}

@media (max-width: 359px) {
  ol { gap: 2px }
  li.is-found { column-gap: 2px }
}
