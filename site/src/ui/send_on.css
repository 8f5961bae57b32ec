.aside { margin-bottom: 0.7rem; line-height: 1.3 }
button.plain { display: block }
button:disabled { opacity: 0.4 }
