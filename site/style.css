@import "stet/look";
@import "./sheets.css";
@import "./print.css";

@palette { color: #1f7a4a; gray: warm }

:root { --font-size: 15px; }

.sidebar { display: flex; flex-direction: column; gap: 0.9rem; padding: 0.5rem 1rem 1.5rem; }
.sidebar .stack { --gap: 0.75rem; }
.sidebar [role="tab"] { flex: 1; justify-content: center; }
.note { padding: 0.45rem 0.6rem; font-size: 0.85rem; overflow-wrap: anywhere; }
.actions { --gap: 0.25rem; }
.field-pair { display: grid; grid-template-columns: 1fr 1fr; gap: 0.75rem; }
.field-pair :is(input:not([type="checkbox"]), select) { width: 100%; min-width: 0; }

.file-menu { --popover-width: 14rem; }
.file-menu button { justify-content: start; width: 100%; }

.welcome {
  display: flex;
  align-items: center;
  gap: 0.75rem;
  margin-top: 0.4rem;
  padding: 0.6rem 0.75rem;
  border-radius: var(--radius);
  background: color-mix(in srgb, var(--primary) 13%, transparent);
  font-size: 0.85rem;
}

.welcome p { margin: 0; }
.welcome button { flex: none; background: var(--card); }

@media screen {
  /* The sheets hang on the boards of a clubhouse wall, which is of course Falu red. */
  .board {
    min-height: 100%;
    padding: 1rem 1.5rem 2rem;
    background:
      repeating-linear-gradient(90deg, #0000 0 7rem, #0003 7rem 7.12rem, #ffffff0d 7.12rem 8.2rem, #0003 8.2rem 8.4rem),
      light-dark(#7d2c24, #3d1814);
  }

  .board > header {
    display: flex;
    flex-wrap: wrap;
    align-items: center;
    justify-content: space-between;
    gap: 0.75rem;
    margin: -1rem -1.5rem 1.5rem;
    padding: 0.6rem 1.5rem;
    background: light-dark(#571d17, #2a100d);
  }

  .board > header button { background: #fff2; color: white; }
  .board > header button:hover { background: #fff4; }
  .board :focus-visible { outline-color: white; }

  .wall {
    display: grid;
    grid-template-columns: repeat(auto-fill, minmax(min(100%, max(22rem, 34%)), 1fr));
    gap: 1.5rem;
  }

  .pinned { position: relative; box-shadow: 0 0.3rem 0.9rem #0007; }

  .pinned::before {
    content: "";
    position: absolute;
    top: -0.5rem;
    left: 43%;
    width: 14%;
    height: 1.1rem;
    background: #ecdfb8d9;
    rotate: -2deg;
  }

  .pinned:nth-child(3n + 2)::before { rotate: 1.5deg; }

  .enlarge { position: absolute; inset: 0; display: grid; place-content: center; width: 100%; height: 100%; background: none; cursor: zoom-in; }

  .enlarge > * {
    width: 3rem;
    height: 3rem;
    padding: 0.7rem;
    border-radius: 50%;
    background: #1d2420b3;
    color: white;
    opacity: 0;
    transition: opacity 0.15s;
  }

  .enlarge:is(:hover, :focus-visible) > * { opacity: 1; }
}

@media screen and (min-width: 760px) {
  .app { display: grid; grid-template: auto minmax(0, 1fr) / minmax(0, 1fr); height: 100dvh; }
}

/* The wall goes under the plan, and the whole page scrolls. */
@media screen and (width < 760px) {
  .app :is(.panes, .pane) { display: contents; }
  .app .panes-divider { display: none; }
}
