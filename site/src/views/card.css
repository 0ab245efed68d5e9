.desk { display: grid; grid-template-columns: minmax(0, 1fr) 20rem; align-items: start; gap: 2.5rem }
aside { --plate-size: 14.5rem; display: grid; justify-items: center; gap: 1.5rem; filter: drop-shadow(0 1px 1.5px #3b241433) }

.recipe-card {
  display: grid;
  grid-template-columns: minmax(0, 1fr);
  gap: 0.9rem;
}

header {
  display: flex;
  flex-wrap: wrap;
  align-items: start;
  justify-content: space-between;
  gap: 0.5rem 1rem;
  padding-bottom: 0.9rem;
  border-bottom: 3px double var(--primary-text);
}

.actions { --gap: 0 }

.total { max-width: none; display: flex; justify-content: space-between; margin: 0; padding: 0.7rem 3.75rem 0 1.6rem; border-top: 1.5px solid var(--foreground); font-size: 1.02rem }
.total b { font-family: var(--font-till) }

@media screen and (width < 60rem) {
  .desk { grid-template-columns: minmax(0, 1fr) }
}
