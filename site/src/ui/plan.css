.plan { display: grid; grid-template-columns: repeat(var(--columns), minmax(0, 1fr)); container-type: inline-size }
.bay { display: grid; grid-row: 1; grid-template-columns: minmax(0, 1fr) }
.by-doors { grid-row: 3 }

.aisle { grid-area: 2 / 1 / 3 / -1; width: 100%; color: var(--red) }
path { fill: none; stroke: currentColor; stroke-width: 2.2; stroke-linecap: round; animation: appear 0.5s }
.carried { stroke-dasharray: 1 6; stroke-width: 2.8 }
.minor { opacity: 0.3 }
circle { fill: var(--label); stroke: currentColor; stroke-width: 1.5 }
text { fill: currentColor; font-size: 19px; font-weight: 700; text-anchor: middle; dominant-baseline: central }
.aisle-name { fill: #9d8d6b; font-style: italic; font-weight: 400; letter-spacing: 0.35em }

/* The gap between cages is inside their buttons, so that a whole column can be tapped. */
.wire, .vacant span { margin-inline: 2px; height: clamp(2.9rem, 7.6dvh, 3.9rem) }

.wire {
  --mesh: #1f2c4d2e;
  --sign: var(--label);
  position: relative;
  display: grid;
  grid-template-columns: minmax(0, 1fr);
  align-content: center;
  border: 1.5px solid;
  border-radius: 3px;
  background:
    repeating-linear-gradient(45deg, var(--mesh) 0 1px, transparent 1px 5px),
    repeating-linear-gradient(-45deg, var(--mesh) 0 1px, transparent 1px 5px);
  line-height: 1.1;
  text-align: center;
  white-space: nowrap;
}

.vacant { display: grid; grid-template-columns: minmax(0, 1fr); align-items: stretch; color: var(--faded) }
.vacant span { display: grid; place-content: center; justify-items: center; border: 1.5px dashed; border-radius: 3px }
.vacant small { font-size: 3.2cqw; line-height: 1.1; white-space: nowrap }

.code, .town { background: var(--sign) }
/* A wide code shrinks to fit its cage, which is one column of the plan less the gaps and borders. */
.code { padding-top: 1px; font-size: min(5.2cqw, (100cqw / var(--columns) - 8px) / var(--ems)); line-height: 5.72cqw }
.town { padding-bottom: 2px; overflow: hidden; font-size: min(3.2cqw, 20cqw / var(--columns)); text-overflow: ellipsis }

@keyframes appear { from { opacity: 0; stroke-width: 9 } }

@media (max-height: 680px) {
  .wire, .vacant span { height: max(2.75rem, 11.5cqw) }
}
