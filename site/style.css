@import "stet/look";

@palette { color: #1f5f74; gray: warm; buttons: ink }

:root {
  --font-size: 14px;
  --font-heading: "Iowan Old Style", Charter, Georgia, "Liberation Serif", serif;
  --font-tag: ui-monospace, "SF Mono", Menlo, Consolas, "Liberation Mono", monospace;
  --paper: light-dark(#f4f1ea, #111315);
  --quiet-ink: light-dark(#8d8a82, #777c82);
  --command-ink: light-dark(#2f6db5, #82b4f0);
  --stuck: light-dark(#c81e3c, #ff6b81);
  --gap-shade: light-dark(#5a6b8533, #9fb2d033);
  --name-width: 158px;
}

body { background: var(--paper); }

/* Each wobble keeps one color, wherever it's drawn. */
.tint-0 { --tint: light-dark(#0b7a85, #3fc8d2); }
.tint-1 { --tint: light-dark(#bd5405, #ffa14d); }
.tint-2 { --tint: light-dark(#7443cf, #b79bff); }
.tint-3 { --tint: light-dark(#387d1f, #8bd46a); }
.tint-4 { --tint: light-dark(#b52d82, #ff8ccd); }
.tint-5 { --tint: light-dark(#2860cf, #7eb0ff); }

.letter {
  display: inline-grid;
  place-items: center;
  width: var(--letter-size, 20px);
  height: var(--letter-size, 20px);
  border-radius: 50%;
  background: var(--tint);
  color: var(--card);
  font-family: var(--font-heading);
  font-size: calc(var(--letter-size, 20px) * 0.6);
  font-weight: 700;
  line-height: 1;
}

/* The frame */

.app { display: flex; flex-direction: column; gap: 10px; min-height: 100dvh; padding: 10px 16px 14px; }
.app.dropping { outline: 3px dashed var(--primary-text); outline-offset: -6px; }

.masthead { display: flex; align-items: center; gap: 12px; }
.masthead hgroup { display: flex; flex: 1; flex-wrap: wrap; align-items: baseline; gap: 0 14px; }
.masthead h1 { margin: 0; font-size: 25px; font-weight: 700; letter-spacing: -0.01em; }
.masthead hgroup p { margin: 0; color: var(--muted-foreground); }
.masthead nav { display: flex; align-items: center; gap: 2px; white-space: nowrap; }
.masthead .own-file { gap: 10px; min-width: 0; max-width: 32vw; }
.own-file strong { overflow: hidden; text-overflow: ellipsis; }
.masthead button { flex: none; }
.logo { flex: none; width: 44px; }
.logo path {
  fill: none;
  stroke: light-dark(#bd5405, #ffa14d);
  stroke-width: 2.6;
  stroke-linecap: round;
  stroke-linejoin: round;
}

.workspace { display: grid; gap: 10px; min-height: 0; }

.panel {
  min-width: 0;
  border: 1px solid var(--border);
  border-radius: 10px;
  background: var(--card);
}

.panel h2 { margin: 0; font-size: 16px; }
.hint { color: var(--muted-foreground); font-size: 13px; }
.where { display: flex; flex-direction: column; gap: 10px; min-width: 0; min-height: 0; }

@media (min-width: 760px) {
  .workspace { grid-template: "trends why" auto "trends where" 1fr / minmax(0, 1fr) 320px; }
  .trends { grid-area: trends; }
  .where { grid-area: where; }
  .why { grid-area: why; }
}

@media (min-width: 760px) and (min-height: 640px) {
  .pinned { position: sticky; top: 0; z-index: 2; border-radius: 10px 10px 0 0; background: var(--card); }
  .wall li { scroll-margin-top: 395px; }
}

/* In one column, a shorter wall keeps the evidence near the close-up. */
@media (max-width: 759px) {
  .trends:has(.closeup) .wall-frame { max-height: 210px; overflow-y: auto; scrollbar-width: none; }
}

/* With room for three columns, the page fills the window and each column scrolls by itself. */
@media (min-width: 1180px) and (min-height: 640px) {
  .app { height: 100dvh; }
  .workspace { flex: 1; grid-template: "where trends why" minmax(0, 1fr) / 320px minmax(0, 1fr) 310px; }
  .trends, .why { overflow-y: auto; scrollbar-width: thin; }
}

/* Charts against time. Every lane has a name and a surface, so they all share one axis. */

.lane { display: grid; grid-template-columns: var(--name-width) minmax(0, 1fr); padding-right: 14px; }
.surface { position: relative; overflow: hidden; cursor: crosshair; touch-action: pan-y; user-select: none; }
.surface:active { cursor: grabbing; }
.cursor-line { position: absolute; inset-block: 0; border-left: 1px solid var(--foreground); opacity: 0.55; }

.plot { position: absolute; inset: 0; width: 100%; height: 100%; }
.plot * { vector-effect: non-scaling-stroke; }
.trace { fill: none; stroke: var(--quiet-ink); stroke-width: 1.4; stroke-linecap: round; stroke-linejoin: round; }
.spell .trace { stroke: var(--tint); }

/* Its outline keeps a single minute visible in a week. */
.gap { fill: var(--gap-shade); stroke: var(--gap-shade); stroke-width: 0.5; }

.manual-time {
  position: absolute;
  inset-block: 0;
  container-type: inline-size;
  background: repeating-linear-gradient(135deg, transparent 0 4px, light-dark(#0000001a, #ffffff1f) 4px 5px);
}
.manual-time span {
  position: absolute;
  top: 0;
  right: 0;
  padding: 0 2px;
  background: color-mix(in srgb, var(--card) 70%, transparent);
  color: var(--muted-foreground);
  font-size: 9px;
  line-height: 1;
}
@container (max-width: 34px) { .manual-time span { display: none; } }

.axis { position: relative; height: 20px; overflow: hidden; border-bottom: 1px solid var(--border); }
.axis span {
  position: absolute;
  bottom: 0;
  padding: 0 0 2px 4px;
  border-left: 1px solid var(--input);
  color: var(--muted-foreground);
  font-size: 11px;
  line-height: 1.2;
}
.axis b {
  position: absolute;
  bottom: 1px;
  padding: 1px 5px;
  border-radius: 4px;
  background: var(--foreground);
  color: var(--card);
  font-size: 11px;
  line-height: 1.3;
  white-space: nowrap;
  translate: -50%;
}
.axis .midnight { color: var(--foreground); font-weight: 700; }

@media (max-width: 640px) {
  :root { --name-width: 58px; }
  .app { padding-inline: 8px; }
  .masthead { flex-wrap: wrap; gap: 12px 6px; }
  .masthead > button { padding-inline: 6px; font-size: 12px; }
  .masthead .own-file { flex: 1 1 0; justify-content: end; max-width: none; }
  .logo { margin-right: 6px; }
  .masthead hgroup { flex-basis: 75%; }
  .masthead nav { margin-left: auto; }
  .masthead h1 { font-size: 22px; }
  .lane { padding-right: 8px; }
  .axis span { padding-left: 2px; font-size: 9px; }
}
