@import "stet/look";

@palette { color: #f59e42; gray: warm }

:root { --font-heading: "Iowan Old Style", Palatino, Georgia, serif; }
html, body { height: 100%; overflow: hidden; background: #0d0504; }

#bench { position: fixed; inset: 0; width: 100%; height: 100%; touch-action: none; }

main {
  position: fixed;
  inset: 0;
  display: grid;
  grid-template: "header" auto "stage" minmax(0, 1fr) "footer" auto / minmax(0, 1fr);
  padding: 0.75rem 1rem;
  color: #f6dfc8;
}

main > header { grid-area: header; position: relative; text-align: center; pointer-events: none; }
h1 { margin: 0; font-size: 1.4rem; font-weight: 500; }
#stage { grid-area: stage; pointer-events: none; }

main > footer {
  grid-area: footer;
  position: relative;
  display: flex;
  flex-wrap: wrap;
  justify-content: center;
  gap: 0.4rem 0.6rem;
}

.group {
  display: flex;
  gap: 2px;
  padding: 3px;
  border: 1px solid #f6dfc81f;
  border-radius: 0.7rem;
  background: #120705cc;
}

.group button { color: inherit; }
.group button:hover:enabled { background: #f6dfc81a; }
.group button[aria-pressed="true"]:enabled { color: #ffc27d; background: #f59e4238; }
