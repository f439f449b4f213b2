.frame { position: relative; height: 150px; border: solid var(--input); border-width: 0 0 1px 1px; }
.frame small { position: absolute; left: 3px; z-index: 1; line-height: 1.2; }
.high { top: -1px; }
.low { bottom: 0; }
small { color: var(--muted-foreground); font-size: 10.5px; }
.ends { display: flex; justify-content: space-between; }

.orbit { stroke: var(--tint, var(--quiet-ink)); stroke-width: 1; opacity: 0.75; }
.stall { stroke: var(--stuck); stroke-width: 1.6; }
.now { stroke: var(--foreground); stroke-width: 10; stroke-linecap: round; }

.ruler {
  position: absolute;
  top: 50%;
  height: 11px;
  border-inline: 1.5px solid var(--foreground);
  background: linear-gradient(var(--foreground) 0 0) center / 100% 1.5px no-repeat;
  translate: 0 -50%;
}
.ruler span {
  position: absolute;
  top: 50%;
  left: 50%;
  padding-inline: 6px;
  background: var(--card);
  font-size: 15px;
  font-weight: 700;
  translate: -50% -50%;
}
