.heading { display: grid; grid-template-columns: 1fr auto; align-items: center; margin: 0 0 12px }
.heading button { grid-area: 1 / 2 / 3 }
h2 { margin: 0; font-size: 24px; font-style: italic; font-weight: normal }
.heading p { margin: 0; color: #d8c49a; user-select: text }

ol {
  display: grid;
  grid-template-columns: repeat(4, minmax(0, 1fr));
  gap: 10px;
  margin: 0;
  padding: 0;
  list-style: none;
}

.place {
  display: flex;
  flex-direction: column;
  margin: 0;
  padding: 0 0 8px;
  border-radius: 6px;
  background: #3a2415;
  line-height: 1.25;
  text-align: center;
}

.place small { color: #d8c49a; font-size: 14px }
canvas { width: 100%; height: auto }

.place:has(.vacant) { padding: 0; border: 1px dashed #f0e4c450; background: none }
.vacant { display: grid; flex: 1; place-items: center; width: 100%; aspect-ratio: 4 / 3; color: #d8c49a; font-style: italic }

.legend { display: flex; flex-wrap: wrap; gap: 2px 14px; margin: 12px 0 0; color: #d8c49a; font-size: 14px }
.legend span { display: flex; align-items: center; gap: 4px }

/* A page's two places always stand side by side. */
@media (max-width: 639px) {
  ol { grid-template-columns: repeat(2, minmax(0, 1fr)) }
}
