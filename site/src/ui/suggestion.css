.suggestion { display: flex; align-items: center; gap: 0.75rem; min-height: 2.75rem; margin-bottom: 0.5rem }
.suggestion button { border-color: currentColor; color: inherit }
