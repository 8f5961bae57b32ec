.heading {
  display: flex;
  flex-wrap: wrap;
  align-items: baseline;
  justify-content: space-between;
  border-bottom: 3px double;
}

.heading p { font-style: italic }
h3 { font-size: 1.3rem; font-weight: 400 }
h4 { display: flex; justify-content: space-between; font-size: 1.15rem; font-weight: 700 }
.finding { display: grid; gap: 0.2rem }
.evidence { color: var(--ink); font-size: 0.95rem; line-height: 1.3 }

.history { display: flex; align-items: center; color: var(--faded); font-size: 0.8rem; line-height: 1.15 }
.history::before { content: "Before"; padding-right: 0.6rem; font-size: 0.95rem; font-style: italic }
.history li { display: grid; flex: 0 1 3.6rem; border-left: 1px solid var(--rule); text-align: center }
.history b { color: var(--ink); font-size: 1rem }
