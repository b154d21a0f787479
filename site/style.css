@import "stet/look";
@palette { color: #e9bd55; gray: cool }

:root { --gold: #f0c963; --ink: #12232b; --font-size: 14px; --font-heading: Georgia, serif; }
html, body { margin: 0; height: 100%; overflow: hidden; background: var(--ink); }
canvas { position: fixed; inset: 0; width: 100%; height: 100%; touch-action: none; cursor: crosshair; }
canvas.looking { cursor: grab; }
canvas:focus-visible { outline: 2px solid var(--gold); outline-offset: -2px; }
.aim { position: fixed; width: 12px; height: 12px; translate: -50% -50%; border: 2px solid #fff; border-radius: 50%; box-shadow: 0 0 0 1px var(--ink); pointer-events: none; }
canvas:not(:focus) + .aim { display: none; }

.panel { padding: 0.6rem 0.85rem; border-radius: 12px; color: #f6f1e2; background: #12232bd4; box-shadow: 0 2px 12px #0003; }
.panel h2 { font-size: 1rem; }
.panel p { margin: 0; line-height: 1.35; }
.notice { position: fixed; inset: 1rem auto auto 1rem; }
.toasts { --toasts-inset: auto 0.75rem 5.5rem auto; }

.tools { position: fixed; inset: auto 0 0.6rem; display: flex; gap: 2px; width: fit-content; margin: auto; padding: 4px; user-select: none; }
.tools button { display: grid; justify-items: center; align-content: start; gap: 3px; min-width: 3.6rem; padding: 0.45rem 0.5rem 0.3rem; border-radius: 9px; font-size: 12px; line-height: 1.2; text-align: center; }
.tools button:hover { background: #fff2; }
.tools button[aria-pressed="true"] { color: var(--ink); background: var(--gold); }
.tools svg { width: 20px; height: 20px; }

.corners { position: fixed; inset: 0.6rem 0.6rem auto; display: flex; justify-content: space-between; align-items: start; gap: 0.4rem; pointer-events: none; }
.corners .panel { pointer-events: auto; }
.corners .stack { --gap: 0.4rem; align-items: end; justify-items: end; }

.summary { width: 21rem; }
.summary h1 { font-size: 1.25rem; font-weight: normal; color: var(--gold); }
.summary .stormy { color: #ffb59c; }
.tally { display: flex; gap: 1rem; margin: 0.2rem 0; padding: 0; list-style: none; font-weight: 600; }

.field { position: fixed; inset: auto auto 0.6rem 0.6rem; width: 16.5rem; pointer-events: none; }
.field .need { color: var(--gold); }
.field .left { font-weight: 600; }
.gauge { position: relative; height: 10px; margin: 0.5rem 0; border-radius: 3px; background: #fff2; }
.gauge .depth { height: 100%; border-radius: 3px; background: #6db8ea; transition: width 0.2s linear; }
.gauge .wanted { position: absolute; inset-block: -3px; border: 2px solid var(--gold); border-radius: 4px; }

.books { max-height: calc(100dvh - 8.5rem); overflow-y: auto; margin: 0; padding-block: 0.35rem; border: 0; font-size: 13px; }
.books summary { min-height: 0; padding: 0.15rem 0; }
.books h2 { margin-top: 0.5rem; }
.books dl { display: block; margin: 0; font-variant-numeric: tabular-nums; }
.books dl div { display: flex; justify-content: space-between; width: 16rem; }
.books dt, .books dd { margin: 0; color: inherit; }
.books .source { color: var(--gold); }
.books .balance { border-top: 1px solid #fff4; }

.options { display: flex; flex-wrap: wrap; justify-content: end; align-items: center; gap: 2px; padding: 4px 4px 4px 0.75rem; }
.options > label { flex: none; margin-right: 0.25rem; white-space: nowrap; }
.options > button:not(.icon) { padding-inline: 0.5rem; }
.options button[aria-pressed="true"] { color: var(--ink); background: var(--gold); }

.chores { --popover-width: 11rem; }
.chores label { padding-block: 0.35rem; }

.help { width: 36rem; }
.help h2 { outline: none; }
.help p { margin-block: 0.7rem; color: inherit; }
.help b { color: var(--gold); }

@media (max-width: 1320px) {
  .field { bottom: 5rem; }
}

@media (max-width: 760px) and (orientation: portrait) {
  .corners { flex-direction: column; align-items: stretch; }
  .summary { width: auto; }
  .books { max-height: calc(100dvh - 22.5rem); }
}

@media (max-width: 760px) and (orientation: landscape) {
  .corners .stack { flex: none; }
  .books { max-height: calc(100dvh - 13rem); }
}

@media (max-width: 760px) {
  .options > label, .options > button { font-size: 14px; }
  .options > button.icon { width: 2.125rem; min-width: 0; }
  .field { bottom: 9.5rem; }
  .toasts { --toasts-inset: auto 0.6rem 9.5rem auto; }
  .tools { display: grid; grid-template-columns: repeat(6, auto); width: auto; margin: 0 0.5rem; }
  .tools button { min-width: 0; padding-inline: 0.2rem; font-size: 11px; }
}
