form { max-width: 54rem }
.basics { display: grid; grid-template-columns: 3fr 2fr 2fr 2.4fr; gap: 1rem; align-items: start }
.cause-fields { display: grid; grid-template-columns: 1fr 2fr 12.5rem auto; gap: 0.5rem; flex: 1; align-items: start }
.cause-fields :is(input, textarea) { width: 100%; min-height: 2.25rem }
.limit label { height: 2.25rem; align-content: center }
.limit input { min-height: 0 }

@media (max-width: 52rem) {
  .basics { grid-template-columns: 1fr 1fr }
}

@media (max-width: 40rem) {
  .basics { grid-template-columns: 1fr }
  .cause-fields { grid-template-columns: 1fr auto }
  .about { grid-area: 2 / 1 / 3 / 3 }
  .limit { grid-area: 3 / 1 / 4 / 3 }
}
