@import "stet/look";

@palette { color: #40e0d0; gray: cool }

/* The canvas has the same colors, in src/picture/ink.stet. */
:root {
  --night: #0a1020;
  --chalk: #ecf1fa;
  --mist: #96a5c2;
  --bar: #6886e2;
  --plum: #b084e8;
  --luck: #40e0d0;
  --gold: #ffc43d;
  --rose: #ff698c;
  --serif: "Iowan Old Style", "Palatino Linotype", Palatino, Georgia, serif;
  --radius: 10px;

  --background: light-dark(white, #0e1629);
  --card: light-dark(white, #141e36);
  --popover: light-dark(white, #121b32);
  --muted: light-dark(white, #18233f);
  --secondary: light-dark(white, #1c2846);
  --accent: light-dark(white, #212f52);
  --border: #263354;
  --input: light-dark(#777, #7686aa);
  --muted-foreground: light-dark(#555, #96a5c2);
}

.page {
  max-width: 1440px;
  margin-inline: auto;
  padding: 0 clamp(12px, 2.5vw, 32px) 48px;
}

.page :is(h1, h2, h3, p) { margin: 0 }

h1, h2 {
  font-family: var(--serif);
  font-weight: 500;
  letter-spacing: -0.01em;
}

.masthead {
  display: flex;
  flex-wrap: wrap;
  gap: 10px 24px;
  align-items: center;
  justify-content: space-between;
  padding-block: 18px 14px;

  h1 { font-size: clamp(1.45rem, 3vw, 2.1rem) }
  em { color: var(--luck) }
}

.stage {
  position: relative;
  margin: 0;
  overflow: hidden;
  border: 1px solid var(--border);
  border-radius: 16px;
  background: var(--night);

  canvas {
    display: block;
    width: 100%;
    height: clamp(450px, 100svh - 195px, 760px);
  }

  canvas:focus-visible { outline-offset: -3px; border-radius: 16px 16px 0 0 }
  .is-on-a-place { cursor: pointer }

  figcaption {
    display: flex;
    flex-wrap: wrap;
    gap: 6px 18px;
    align-items: center;
    min-height: 48px;
    margin: 0;
    padding: 6px 18px;
    border-top: 1px solid var(--border);
    color: var(--mist);
    font-size: 0.8rem;
  }
}

.theater {
  display: grid;
  grid-template: "story stage" auto "place stage" 1fr / minmax(280px, 340px) minmax(0, 1fr);
  gap: 14px 32px;
  margin-top: 16px;
  padding: 0;

  .story { grid-area: story }
  .place { grid-area: place }
  .stage { grid-area: stage; align-self: start }
}

.story {
  display: flex;
  flex-direction: column;
  gap: 12px;
  overflow-wrap: anywhere;

  h2 { font-size: clamp(1.4rem, 2.4vw, 1.9rem); line-height: 1.15; text-wrap: balance }
  > .premise { color: var(--luck); font: italic 1.1rem / 1.3 var(--serif) }
  > p { color: #bcc8de; font-size: 0.97rem; line-height: 1.45 }
}

.steps [role=tab] { font-size: 0.95rem }

.step-number {
  display: inline-grid;
  place-items: center;
  width: 1.4rem;
  height: 1.4rem;
  border-radius: 50%;
  background: var(--secondary);
  font-size: 0.75rem;

  [aria-selected=true] & { background: var(--luck); color: var(--night) }
}

.next-step {
  width: 100%;
  min-height: 46px;
  margin-top: 4px;
  font-size: 1rem;
  font-weight: 600;
  box-shadow: 0 0 28px #40e0d038;
}

.level { display: flex; gap: 10px; align-items: center; margin-inline-start: auto }

.within { --tone: var(--chalk) }
.above { --tone: var(--gold) }
.below { --tone: var(--rose) }

.key::before {
  content: "";
  display: inline-block;
  width: 9px;
  height: 9px;
  margin-inline-end: 7px;
  border-radius: 50%;
  background: var(--tone);
}

.key.luck::before {
  width: 18px;
  border-block: 1px solid var(--luck);
  border-radius: 0;
  background: #40e0d044;
}

.key.first::before, .key.last::before { width: 11px; height: 10px; border-radius: 0 }
.key.first::before { background: var(--bar); clip-path: polygon(50% 0, 100% 100%, 0 100%) }
.key.last::before { background: var(--plum); clip-path: polygon(0 0, 100% 0, 50% 100%) }
.key.absent::before { height: 2px; border-radius: 0; background: var(--mist); vertical-align: middle }

.verdict { color: var(--tone); font-size: 0.82rem; white-space: nowrap }
.verdict.within { color: var(--mist) }

.hint { display: flex; gap: 8px; align-items: center; color: var(--mist); font-size: 0.85rem }

.facts {
  display: grid;
  gap: 8px;
  padding: 12px 14px;
  border: 1px solid var(--border);
  border-radius: 12px;
  background: var(--card);
  font-size: 0.88rem;

  header { display: flex; gap: 6px; align-items: center; margin-inline-end: -6px }
  h3 { flex: 1; font-size: 1rem; overflow-wrap: anywhere }
  dl { display: grid; grid-template-columns: auto 1fr; gap: 2px 12px; margin: 0 }
  dt { color: var(--mist); font: inherit }
  dd { margin: 0; text-align: end; font-variant-numeric: tabular-nums }
  p { color: var(--luck) }
}

.record {
  margin-top: 10px;

  dl { grid-template-columns: fit-content(40%) 1fr; overflow-wrap: anywhere }
  .verdict { margin-inline-start: 4px }
}

.place [role=combobox] { width: 100% }

.this-year { display: flex; justify-content: space-between; padding: 8px 15px; font-size: 0.88rem }

.year {
  position: absolute;
  inset: 9px 18px auto auto;
  color: var(--luck);
  font: italic 1.35rem var(--serif);
  font-variant-numeric: lining-nums tabular-nums;
  pointer-events: none;
}

.transport {
  display: grid;
  grid-template-columns: repeat(3, 1fr);
  gap: 6px;

  button { padding-inline: 6px; white-space: nowrap }
  [aria-pressed=true] { color: var(--luck); box-shadow: inset 0 0 0 1px var(--luck) }
}

/* Each line keeps its height from year to year, so that the button below doesn't move. */
.finishers {
  display: grid;
  grid-template-columns: auto 1fr;
  gap: 4px 12px;
  margin: 0;
  font-size: 0.9rem;
  line-height: 1.35;

  dt { color: var(--mist); font: inherit }
  dd { height: 2lh; margin: 0; overflow: hidden }
}

.sources [role=option] { padding-block: 7px }
.sources small { display: block; color: var(--mist) }

/* A year's label may be of any length. */
.year-choice span { max-width: 9rem; overflow: hidden; white-space: nowrap; text-overflow: ellipsis }
.years [role=option] { overflow-wrap: anywhere }

.results {
  display: grid;
  grid-template-columns: minmax(0, 1fr);
  gap: 14px;
  margin-top: 40px;

  > header { display: flex; flex-wrap: wrap; gap: 8px; align-items: center }
  header h2 { margin-inline-end: auto; font-size: 1.6rem; overflow-wrap: anywhere }
  h2 small { color: var(--luck); font-size: 1.1rem; font-style: italic }

  tbody .link {
    color: var(--chalk);
    text-decoration: none;
    white-space: nowrap;
    display: block;
    max-width: min(20rem, 36vw);
    overflow: hidden;
    text-overflow: ellipsis;
  }

  tr:has(.above) { --row-background: #2a2a2c }
  tr:has(.below) { --row-background: #2a2036 }
}

dialog {
  h2 { font-size: 1.5rem; overflow-wrap: anywhere }
  .counts { display: grid; grid-template-columns: 1fr 1fr; gap: 12px; align-items: end }
  .aside { margin-inline-end: auto }
  .year-question { margin-block: 16px }
  .year-question button { height: auto; white-space: normal; overflow-wrap: anywhere }
}

dialog:has(.text-form) {
  width: min(40rem, 100vw - 24px);

  textarea { width: 100%; height: 28svh; field-sizing: fixed; font-family: ui-monospace, monospace }
}

.column-choices {
  display: grid;
  grid-template-columns: repeat(auto-fit, minmax(7.5rem, 1fr));
  gap: 10px;
  min-width: 0;
  margin: 0;
  padding: 0;
  border: 0;

  select { width: 100%; min-width: 0; overflow: hidden; white-space: nowrap; text-overflow: ellipsis }
  .tick-box { grid-column: 1 / -1 }
}

.first-entry {
  position: absolute;
  inset: 0 0 48px;
  display: grid;
  gap: 12px;
  place-content: center;

  p { color: var(--mist); font: italic 1.4rem var(--serif) }
}

.small-print {
  display: grid;
  grid-template-columns: repeat(auto-fit, minmax(16rem, 1fr));
  gap: 24px 40px;
  margin-top: 48px;

  div h2 { margin-bottom: 6px; font-size: 1.25rem }
  p { color: var(--mist); font-size: 0.9rem }
}

/* On a phone, the button goes above the picture, so that the melt happens in full view. */
@media (width < 860px) {
  .theater { display: flex; flex-direction: column; gap: 12px }
  .theater .stage { align-self: stretch }
  .story { display: contents }
  .story h2 { order: -3; min-height: 2lh; align-content: center }
  .next-step { order: -2 }
  .stage { order: -1 }
  .story > p { order: 1 }
  .story > .premise { display: none }
}

@media (width < 560px) {
  .masthead { padding-block: 12px 6px }
  .masthead .row { --gap: 6px }
  .masthead button { font-size: 0.85rem }
  .results > header button svg, .step-number { display: none }
  .steps [role=tab] { flex: 1 }
  .steps:has([role=tab]:nth-child(5)) { gap: 6px; [role=tab] { font-size: 0.82rem } }
  .stage canvas { height: 450px }
  .stage figcaption { gap: 6px 12px; padding-inline: 12px }
  .level { margin-inline-start: 0 }
  .year { top: 34px; font-size: 1.1rem }
}
