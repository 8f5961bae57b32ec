.heading {
  display: flex;
  flex-wrap: wrap;
  align-items: baseline;
  justify-content: space-between;
  border-bottom: 3px double;
}

.heading p { font-style: italic }
h3 { font-size: 1.3rem; font-weight: 400 }
h4 { display: flex; justify-content: space-between; font-size: 1.15rem; font-weight: 700 }
.finding { display: grid; gap: 0.2rem }
.evidence { color: var(--ink); font-size: 0.95rem; line-height: 1.3 }
