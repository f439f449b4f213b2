.closeup { display: grid; grid-template-columns: minmax(0, 1fr); gap: 3px; padding-bottom: 8px; border-bottom: 1px solid var(--border); }

header { display: flex; align-items: center; gap: 0 10px; padding: 2px 8px 0 14px; }
h3 { flex: 1 0 auto; max-width: 55%; margin: 0 auto 0 0; overflow: hidden; text-overflow: ellipsis; font-family: var(--font-sans); font-size: 14px; font-weight: 400; white-space: nowrap; }
h3 b { font-family: var(--font-tag); }

.readout { display: flex; flex-wrap: wrap; justify-content: end; gap: 0 10px; margin: 0; font-size: 11.5px; line-height: 1.15; }
.readout div { display: flex; align-items: center; gap: 4px; white-space: nowrap; }
.readout div::before { content: ""; width: 13px; border-top: 2px solid var(--foreground); }
.readout .of-target::before { border-top: 2px dotted var(--quiet-ink); }
.readout .of-command::before { border-color: var(--command-ink); }
.readout .of-stalls::before { border-top: 3px solid var(--stuck); }
.readout dt { color: var(--muted-foreground); font-size: inherit; font-weight: 400; }
.readout dd { margin: 0; font-variant-numeric: tabular-nums; font-weight: 600; }

.measurement { height: 136px; }
.valve { height: 84px; }
.under-marks { position: absolute; inset: 16px 0 0; }

.limits { display: grid; grid-template-columns: minmax(0, 1fr); align-content: space-between; padding-right: 8px; font-size: 12px; line-height: 1; text-align: end; }
.limits > * { overflow-x: clip; text-overflow: ellipsis; }
.limits small { color: var(--muted-foreground); font-size: 10.5px; white-space: nowrap; }
.measurement .limits { padding-top: 16px; }

.target { stroke-dasharray: 0.6 4.4; }
.measured { stroke: var(--foreground); }
.command { stroke: var(--command-ink); }
.stall { stroke: var(--stuck); stroke-width: 2.6; }

.cycle {
  position: absolute;
  inset-block: 0;
  container-type: inline-size;
  border-top: 15px solid var(--tint);
  background: color-mix(in srgb, var(--tint) 13%, transparent);
}
.cycle.even {
  border-color: color-mix(in srgb, var(--tint) 75%, var(--foreground));
  background: color-mix(in srgb, var(--tint) 4%, transparent);
}
.cycle span {
  display: block;
  margin-top: -15px;
  color: var(--card);
  font-size: 10px;
  font-weight: 700;
  line-height: 15px;
  text-align: center;
}
@container (max-width: 12px) { .cycle span { visibility: hidden; } }

@media (max-width: 640px) {
  header { flex-wrap: wrap; padding-left: 8px; }
  h3 { max-width: calc(100% - 50px); }
  .readout { order: 1; flex-basis: 100%; justify-content: start; }
  .limits { padding-right: 3px; }
  .limits span { font-size: 8.5px; }
  .limits small { font-size: 9.5px; }
}
