.wall { position: relative; display: grid; gap: 5px; padding-block: 4px 10px; }
.over { position: absolute; inset: 0; pointer-events: none; }
.over > div { position: relative; }
ul, ol { margin: 0; padding: 0; list-style: none; }
ul + ul { padding-top: 4px; border-top: 1px solid var(--border); }
li { min-height: var(--row-height, 16px); margin: 0; }

.selected { background: var(--selected); }
ol { --row-height: 24px; }
.own:not(:has(li:nth-child(25))) { --row-height: 24px; }
:is(ol, .own):not(:has(li:nth-child(7))) { --row-height: 42px; }

.narrowed { display: flex; justify-content: space-between; gap: 12px; margin: 2px 14px 0; font-size: 12px; }
.narrowed span { color: var(--muted-foreground); }
.narrowed button { flex: none; font-size: inherit; }

.onset {
  position: absolute;
  top: 50%;
  padding: 1px 4px;
  border-right: 2px solid var(--tint);
  background: var(--card);
  color: var(--tint);
  font-size: 10px;
  font-weight: 600;
  line-height: 1.3;
  white-space: nowrap;
  translate: 0 -50%;
}

.name:hover b { text-decoration: underline; }
.name {
  justify-content: start;
  min-height: 0;
  padding-block: 0;
  border-radius: 0;
  cursor: pointer;
  display: flex;
  align-items: center;
  gap: 7px;
  min-width: 0;
  padding-inline: 14px 6px;
  font-size: 11.5px;
  line-height: 1;
  white-space: nowrap;
}
.name b { font-family: var(--font-tag); font-size: 11px; font-weight: 600; }

/* A file's tags may be long, and differ only at the end. */
.own-tag b { padding-block: 2px; text-align: start; white-space: normal; overflow-wrap: anywhere; }
.name span { color: var(--muted-foreground); }

.spell rect { fill: color-mix(in srgb, var(--tint) 9%, var(--card)); }
.notches { stroke: var(--tint); stroke-width: 1; opacity: 0.6; }
.trace { stroke-width: 1; }

@media (max-width: 640px) {
  li { min-height: 26px; }
  .name { padding-inline: 8px 0; }
  .name span { display: none; }
}
