/* The big button gets the height that's left, so nothing above it may grow with what it says. */
.counter {
  display: flex;
  flex-direction: column;
  justify-content: space-between;
  gap: 0.4rem;
  min-height: 100%;
  padding: 0.5rem 0.875rem 0.7rem;
}

@media (max-height: 680px) {
  .counter { gap: 0.15rem; padding-block: 0.2rem 0.4rem }
}
