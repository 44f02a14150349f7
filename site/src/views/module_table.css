.reach { display: inline-flex; justify-content: end; width: 7rem; height: 0.5rem }
.reach i { border-radius: 3px; background: var(--reach); opacity: 0.6 }
.figure { display: inline-block; min-width: 2.2rem }
[aria-current="true"] { font-weight: 700 }
