/* It has room for the longest message, and never grows, so that the buttons under it don't jump. If
   a wider font needs more, the message scrolls. */
.note {
  display: grid;
  grid-template-rows: minmax(0, auto);
  gap: 0.5rem;
  align-content: space-between;
  justify-items: start;
  height: 8.1em;
}

.note p { margin: 0; overflow-y: auto; line-height: 1.45 }
.warns p { color: #ffab9e }

.offers { display: flex; gap: 0.4rem }

/* The look gives a touch screen larger text and taller buttons. */
@media (pointer: coarse) {
  .note { height: 8.5em }
  .note p { line-height: 1.35 }
}

@container (max-width: 20rem) {
  .note { height: 9.6em }
  .offers { gap: 0.25rem }
  .offers button { padding-inline: 0.3rem; font-size: 0.8rem }
}
