section { display: grid; gap: 0.4rem; color: var(--faded); font-size: 0.9rem; }
p, dl, dd { margin: 0; }
strong, dd { color: var(--paper); font-weight: 400; font-variant-numeric: lining-nums tabular-nums; }
strong { font-size: 1.15rem; }

.yours { --metal: #b9c5d8; }
.recalled { --metal: var(--brass); }
.loose { --metal: #6b6661; }

.bar { display: flex; height: 0.45rem; border-radius: 1rem; overflow: hidden; }
.bar span { background: var(--metal); transition: flex-grow 0.25s linear; }

dl { display: flex; flex-wrap: wrap; justify-content: space-between; gap: 0 0.8rem; }
dl div { display: flex; align-items: baseline; gap: 0.35rem; }
dl div::before { content: ""; width: 0.5rem; height: 0.5rem; border-radius: 50%; background: var(--metal); }
dt { color: inherit; font: inherit; }
