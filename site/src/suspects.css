.suspects { flex: 1; display: flex; flex-direction: column; min-height: 0; overflow: hidden; }
h2 { padding: 10px 14px 6px; }
.hint { margin: 0; padding: 0 14px 6px; }

.scoring { --tint: var(--quiet-ink); margin: 0; padding: 0 14px 10px; overflow-y: auto; font-size: 12.5px; list-style: none; }
.scoring li { display: flex; justify-content: space-between; margin: 0; padding-block: 5px; border-top: 1px solid var(--border); }

.ranking { display: flex; min-height: 0; max-height: 300px; }
@media (min-width: 1180px) and (min-height: 640px) { .ranking { max-height: none; } }

.scroller { flex: 1; border: 0; border-radius: 0; font-size: 12px; scrollbar-width: thin; }
.scroller :global(table) { width: 100%; min-width: 0; font-size: inherit; }
.scroller :global(:is(td, th)) { height: 26px; padding: 0 3px; font-size: inherit; white-space: nowrap; }
.scroller :global(:is(td, th):first-child) { padding-left: 10px; }
.scroller :global(:is(td, th):last-child) { padding-right: 10px; }
.scroller :global(th button) { gap: 0; min-height: 0; margin: 0; padding: 0; font-size: inherit; }

.scroller :global(:is(td, th):nth-child(2)) { padding-left: 14px; }

.row-link { display: inline-flex; align-items: baseline; gap: 6px; min-height: 0; padding: 0; cursor: pointer; }
.row-link small { flex: none; width: 14px; color: var(--muted-foreground); text-align: end; }
.row-link b { font-family: var(--font-tag); font-size: 12px; }

.own-tags .scroller :global(table) { table-layout: auto; }
.own-tags .scroller :global(:is(td, th):first-child) { text-align: start; }
.own-tags .row-link b { min-width: 7ch; text-align: start; white-space: normal; overflow-wrap: anywhere; }

.verdict-sticking, .verdict-tuning { color: var(--stuck); font-weight: 700; }
.verdict-following { color: var(--muted-foreground); }

.points {
  display: inline-block;
  flex: none;
  width: 52px;
  text-align: end;
  background: linear-gradient(color-mix(in srgb, var(--tint) 32%, transparent) 0 0) left no-repeat;
}
