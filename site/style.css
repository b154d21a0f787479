@import "stet/look";
@palette { color: #e9bd55; gray: cool }

:root { --gold: #f0c963; --ink: #12232b; --font-size: 14px; --font-heading: Georgia, serif; }
html, body { margin: 0; height: 100%; overflow: hidden; background: var(--ink); }
canvas { position: fixed; inset: 0; width: 100%; height: 100%; touch-action: none; cursor: crosshair; }
canvas.looking { cursor: grab; }

.panel { padding: 0.6rem 0.85rem; border-radius: 12px; color: #f6f1e2; background: #12232bd4; box-shadow: 0 2px 12px #0003; }
.notice { position: fixed; inset: 1rem auto auto 1rem; }
.toasts { --toasts-inset: auto 0.75rem 5.5rem auto; }

.tools { position: fixed; inset: auto 0 0.6rem; display: flex; gap: 2px; width: fit-content; margin: auto; padding: 4px; user-select: none; }
.tools button { display: grid; justify-items: center; align-content: start; gap: 3px; min-width: 3.6rem; padding: 0.45rem 0.5rem 0.3rem; border-radius: 9px; font-size: 12px; line-height: 1.2; text-align: center; }
.tools button:hover { background: #fff2; }
.tools button[aria-pressed="true"] { color: var(--ink); background: var(--gold); }
.tools svg { width: 20px; height: 20px; }

.options { position: fixed; inset: 0.75rem 0.75rem auto auto; display: flex; align-items: center; gap: 2px; padding: 4px 4px 4px 0.75rem; }
.options label { margin-right: 0.5rem; white-space: nowrap; }
.options button[aria-pressed="true"] { color: var(--ink); background: var(--gold); }

@media (max-width: 720px) {
  .tools { display: grid; grid-template-columns: repeat(5, auto); width: auto; margin: 0 0.5rem; }
  .tools button { min-width: 0; padding-inline: 0.2rem; font-size: 11px; }
}
