/* It keeps room for the longest message, so that the buttons under it don't jump. */
.note { display: grid; gap: 0.5rem; align-content: space-between; justify-items: start; min-height: 7.6rem }
.note p { line-height: 1.45 }
.warns p { color: #ffab9e }

.offers { display: flex; gap: 0.4rem }

@container (max-width: 20rem) {
  .note { min-height: 9rem }
  .offers { gap: 0.25rem }
  .offers button { padding-inline: 0.3rem; font-size: 0.8rem }
}
