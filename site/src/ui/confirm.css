/* Yes lies on the tabs, where no button that asks can be, so the second of two taps never says it. */
.confirm :global(dialog) {
  margin-bottom: 0;
  padding: 1rem 1rem max(0.35rem, env(safe-area-inset-bottom));
  border-top: 4px double var(--red);
  border-bottom: 0;
  border-radius: 4px 4px 0 0;
}
