.toolbar { display: flex; flex-wrap: wrap; justify-content: space-between; gap: 0.5rem; padding-block: 0.4rem 0.2rem }
[role="group"] { display: flex; flex-wrap: wrap; align-items: center; gap: 0.35rem }

@media (width < 32rem) {
  [aria-label="Add a piece"] button { gap: 0.2rem; padding-inline: 0.45rem; font-size: 0.875rem }
}
