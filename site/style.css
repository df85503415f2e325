@import "stet/look";

@palette { color: #ffd166; gray: warm }

:root {
  --font-heading: Georgia, "Times New Roman", serif;
  --night: #1e1526;
  --panel: #2c2037;
  --edge: #4d3a5c;
  --cream: #fff3d9;
  --faint: #c4b2cb;
  --gold: #ffd166;
}

body { background: var(--night) }

main {
  display: flex;
  flex-direction: column;
  height: 100dvh;
  min-height: 20rem;
  background: var(--night);
  color: var(--cream);
}

main > header { display: flex; align-items: center; gap: 0.25rem 1.5rem; padding: 0.5rem 1.25rem }
h1 { margin: 0 auto 0 0; font-size: 1.5rem; font-style: italic; white-space: nowrap }

.stage { position: relative; flex: 1; min-height: 0 }
.stage canvas { position: absolute; width: 100%; height: 100% }
