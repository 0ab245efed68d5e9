fieldset { display: flex; flex-direction: column; gap: 0.5rem; margin: 0 }
legend { margin-bottom: 0.4rem; color: var(--primary-text); font: 700 1.1rem var(--font-heading) }

.sentence { display: flex; flex-wrap: wrap; align-items: center; gap: 0.5rem }
.sentence select { width: auto }
.sentence .input { width: 6.5rem }
.unit-amount { display: flex; gap: 0.25rem }
.unit-amount input { width: 4.5rem }

.own-measure { display: grid; gap: 0.35rem; padding-bottom: 0.5rem; border-bottom: 1px solid var(--rule) }
.own-measure .sentence > span:first-child { width: 2.6rem }
.own-measure .word { width: clamp(5.25rem, 22vw, 6.5rem) }
.own-measure button { margin-inline-start: auto }
