.welcome { max-width: 62rem; min-height: 90dvh; margin-inline: auto; padding: 2rem 1.25rem; gap: 2.5rem; align-items: center }
.welcome h1 { font-size: 2.7rem }
.pitch { font: italic 1.3rem/1.4 var(--font-heading) }
.steps { display: grid; grid-template-columns: repeat(auto-fit, minmax(min(17rem, 100%), 1fr)); gap: 1.25rem; padding: 0; max-width: none }
.steps li { margin: 0; align-items: start }
.steps p { margin: 0 }
