/* A long sum shrinks to fit its card. On a phone that's the screen, less 4.5rem for the padding of
   the page and the card. Otherwise it's 20rem, the narrowest column of a card in home_screen.css. */
.large-sum {
  --room: min(100vw - 4.5rem, 20rem);
  font-size: min(1em, var(--room) / (var(--heading-character-width) * var(--sum-length)));
}
