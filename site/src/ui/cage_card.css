.heading, .cage { display: flex; align-items: center; gap: 0.6rem }
.cage, .name { min-width: 0 }
.cage { flex: 0 1 auto }

.sign {
  flex: none;
  padding: 0.15rem 0.55rem;
  border: 2px solid var(--ink);
  border-radius: 3px;
  background: var(--label);
  font-size: min(1.75rem, (50vw - 6rem) / var(--ems));  /* A wide code leaves room for the figure. */
  font-weight: 700;
  line-height: 2.1rem;
}

.change { display: flex; align-items: center; font-size: 0.85rem; line-height: 1.15; white-space: nowrap }
.place { display: block; overflow: hidden; white-space: nowrap; text-overflow: ellipsis; font-size: 1.15rem; line-height: 1.15 }
.total { display: flex; align-items: last baseline; gap: 0.4rem; margin-left: auto; line-height: 1.1; text-align: right }
.figure { font-size: clamp(3rem, 8dvh, 4.25rem); font-weight: 400; line-height: 1; font-variant-numeric: lining-nums tabular-nums }
.rows { position: relative; margin-top: 0.25rem }
.rows :global(.strokes) { width: calc(100% - 4.5rem) }
.notes { display: flex; justify-content: space-between; gap: 0.5rem; height: 1.105rem; font-size: 0.85rem; line-height: 1.105rem }
.notes:has(.forward) { font-size: min(0.85rem, 3.4vw) }
.reminder { overflow: hidden; color: var(--red); white-space: nowrap; text-overflow: ellipsis }
.forward { flex: none }
.stamp { position: absolute; top: 0.1rem; right: 4.75rem; background: #f5ecd6cc; font-size: 1.1rem }
.stamp.checked { color: var(--ink) }

.jobs-waiting {
  position: absolute;
  inset: 0 0 -0.7rem;
  display: flex;
  align-items: center;
  justify-content: center;
  gap: 0.4rem;
  border: 1px solid var(--red);
  background: var(--manila);
}

.jobs-waiting b { color: var(--red) }

@media (max-height: 680px) {
  .figure { font-size: 2.5rem }
  .rows { margin-top: 0 }
  .jobs-waiting { inset-block: 0.25rem -0.9rem }
  .rows :global(.strokes) { width: 75% }
}
