/* Each load is a target for a thumb. One that's refused stays readable, since it says why. */
.stack > button { min-height: 2.75rem }
.target { display: grid; justify-content: start; justify-items: start; gap: 0; width: 100%; height: auto; padding-block: .6rem; text-align: start; white-space: normal; overflow-wrap: anywhere }
.target:disabled { opacity: 1; color: var(--muted-foreground); border: 1px dashed var(--border); background: none }
.target small { font-weight: 400 }
.stack { --gap: .75rem }
.stack > * { margin-block: 0 }
