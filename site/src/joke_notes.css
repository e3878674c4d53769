.badges { display: flex; flex-wrap: wrap; gap: 0.25rem; margin-top: 0.2rem }
.badge { max-width: 100%; height: auto; white-space: normal }
.why { display: block; margin-top: 0.2rem; font-weight: 600; color: var(--primary-text) }
