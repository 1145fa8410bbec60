figure { margin-bottom: 2rem }
ol { margin: 0; padding: 0; list-style: none; max-width: none }
li {
  display: grid;
  grid-template-columns: minmax(0, 1fr) minmax(0, 2fr);
  gap: 0.5rem 1.5rem;
  align-items: center;
  margin: 0;
  padding-block: 0.8rem;
  border-top: 1px solid var(--border);
  break-inside: avoid;
}

.bars {
  display: grid;
  grid-auto-rows: minmax(1.05rem, auto);
  align-items: center;
  gap: 2px;
  border-inline-start: 1px solid var(--input);

  /* This is room for the amount after the longest bar, with half a rem on each side. */
  padding-inline-end: calc(var(--fund-length) * var(--award-character-width) + 1rem);
}
.bar { position: relative; border-radius: 0 4px 4px 0; font-size: 0.8rem; color: var(--muted-foreground) }
.bar span { position: absolute; inset-inline-start: calc(100% + 0.5rem); top: 50%; translate: 0 -50%; white-space: nowrap }
.bar.award { height: 1.5rem; font-size: 1rem; font-weight: 600; color: var(--foreground) }
.bar.average { height: 0.7rem }

.award, .average, .own { print-color-adjust: exact; forced-color-adjust: none }
.award { background: var(--chart-1) }
.average { background: var(--average) }
.own { background: var(--input); height: 3px }

/* If its columns don't all fit, the table is made so narrow that data_table draws its rows as cards.
   CSS can't test that, so the spare room is multiplied by a huge number. The product is far wider
   than any screen if there's room to spare, and otherwise it loses to --cards-width. */
.awards {
  --cards-width: 34rem;
  --spare-room: calc(100% - var(--columns-width));
  max-width: max(var(--cards-width), var(--spare-room) * 9999);
}

.note { margin: 0; font-size: 0.9rem; font-weight: normal; font-style: italic }

.legend { --gap: 1rem; font-size: 0.9rem }
.legend span { display: flex; align-items: center; gap: 0.4rem }
.legend i { width: 1rem; border-radius: 2px }
.legend i:not(.own) { height: 0.7rem }

@media (max-width: 40rem) {
  li { grid-template-columns: minmax(0, 1fr) }
}
