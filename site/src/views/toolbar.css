.toolbar { display: flex; flex-wrap: wrap; justify-content: space-between; gap: 0.5rem; padding-block: 0.4rem 0.2rem }
[role="group"] { display: flex; flex-wrap: wrap; align-items: center; gap: 0.35rem }
