.picture-controls { --gap: 0.25rem }
.picture-controls:empty { display: none }

.close-up[open] { display: grid; grid-template-rows: minmax(0, 1fr) auto; gap: 1rem; width: 70rem; max-width: 94vw; height: 90dvh }
.close-up > button { justify-self: end }
