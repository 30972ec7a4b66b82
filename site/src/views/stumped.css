/* It's as tall as the score and its footer, so that the controls below it stay where they are. */
.stumped { display: grid; flex: 1; place-content: center; justify-items: center; gap: 1rem; min-height: 19.6rem; }
.stumped p { max-width: 30rem; margin: 0; font-size: 1rem; text-align: center; }

.offers { display: grid; gap: 0.5rem; }
.offers button { flex-wrap: wrap; justify-content: space-between; gap: 0 2rem; height: auto; }
.offers small { color: var(--brass); }
