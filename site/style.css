@import "stet/look";

@palette { color: #f59e42; gray: warm }

:root { --font-heading: "Iowan Old Style", Palatino, Georgia, serif; }
html, body { height: 100%; overflow: hidden; background: #0d0504; }

#bench { position: fixed; inset: 0; width: 100%; height: 100%; touch-action: none; }

main {
  position: fixed;
  inset: 0;
  display: grid;
  grid-template:
    "header aside" auto
    "stage  aside" minmax(0, 1fr)
    "footer aside" auto
    / minmax(0, 1fr) 15rem;
  column-gap: 1rem;
  padding: 0.75rem 1rem;
  color: #f6dfc8;
}

/* It keeps its height whatever it says, so that the tray never jumps. */
main > header {
  grid-area: header;
  position: relative;
  display: grid;
  place-items: center;
  height: 2.6rem;
  pointer-events: none;
}

header p { margin: 0; font: italic 1.15rem/1.15 var(--font-heading); text-align: center; }

aside { grid-area: aside; position: relative; display: flex; flex-direction: column; gap: 0.8rem; min-height: 0; }
h1 { margin: 0.3rem 0 0; font-size: 1.6rem; font-weight: 500; line-height: 1.1; color: #ffc27d; }

.ledger { display: grid; gap: 0.15rem; margin: 0; font-size: 0.8rem; }
.ledger div { display: flex; justify-content: space-between; }
.ledger dt { font-size: inherit; font-weight: 400; color: #d1b298; }
.ledger dd { margin: 0; font-variant-numeric: tabular-nums; }

#stage { grid-area: stage; pointer-events: none; }

main > footer {
  grid-area: footer;
  position: relative;
  display: flex;
  flex-wrap: wrap;
  justify-content: center;
  gap: 0.4rem 0.6rem;
}

.group {
  display: flex;
  gap: 2px;
  padding: 3px;
  border: 1px solid #f6dfc81f;
  border-radius: 0.7rem;
  background: #120705cc;
}

.group button { color: inherit; }
.group button:hover:enabled { background: #f6dfc81a; }
.group button[aria-pressed="true"]:enabled { color: #ffc27d; background: #f59e4238; }
