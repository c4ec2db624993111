.editor { gap: 0.4rem; padding-top: 0.2rem }
.topic { display: grid; grid-template-columns: minmax(0, 1fr); gap: 0.5rem; margin: 0; padding: 0 }
