ul { display: grid; padding: 0; list-style: none }
ul:empty { display: none }
li { margin: 0 }
a { color: inherit; text-decoration: none; overflow-wrap: anywhere }
a p { margin: 0; color: var(--muted-foreground); font-size: 0.875rem }
a b { color: var(--foreground) }
a:hover :is(h2, h3) { color: var(--primary-text) }

.dishes {
  grid-template-columns: repeat(auto-fill, minmax(min(22rem, 100%), 1fr));
  gap: 2rem 1.25rem;
}

.dish {
  display: grid;
  grid-template-columns: auto 1fr;
  align-items: center;
  gap: 1.1rem;
  border-radius: 6rem 1rem 1rem 6rem;
}

.about { display: grid; justify-items: start; gap: 0.3rem }
.about h2 { margin: 0; font-size: 1.35rem; line-height: 1.15 }

.sauces {
  grid-template-columns: repeat(auto-fill, minmax(9.5rem, 1fr));
  gap: 1.75rem 1.25rem;
  padding-top: 1rem;
}

/* Each sauce is a jar, with a lid. */
.sauce {
  position: relative;
  display: grid;
  place-content: center;
  justify-items: center;
  gap: 0.2rem;
  height: 100%;
  padding: 1.4rem 0.6rem;
  border: 1px solid var(--rule);
  border-radius: 1.4rem 1.4rem 0.9rem 0.9rem;
  background: var(--paper);
  box-shadow: var(--lift);
  text-align: center;
}

.sauce::before {
  content: "";
  position: absolute;
  inset: -0.9rem 0.9rem auto;
  height: 0.85rem;
  border-radius: 0.3rem 0.3rem 0.1rem 0.1rem;
  background: repeating-linear-gradient(90deg, #c39a52 0 5px, #ad8440 5px 7px);
}

.sauce h3 { margin: 0; font-size: 1.15rem }

@media (width < 30rem) {
  .dishes { --plate-size: 8.5rem; gap: 1.25rem }
}
