svg { display: block; width: 100% }
line { stroke: var(--rule) }
path { fill: currentColor; opacity: 0.92; animation: ink 0.14s ease-out }
path.red { fill: var(--red) }

@keyframes ink {
  from { clip-path: inset(0 0 100% 0) }
  to { clip-path: inset(0) }
}
