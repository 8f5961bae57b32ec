/* A long place in a list or a refusal mustn't widen the form. */
form, label { grid-template-columns: minmax(0, 1fr) }
.code-hint, .problem { margin-top: -0.75rem; line-height: 1.3 }
