@import "stet/look";

@palette { color: #0b74ad; gray: warm }

:root {
  --night: #241f3d;
  --dusk: #37305a;
  --cream: #fffaf0;
  --ink: #2f2950;
  --gold: #ffc145;
  --gutter: 12px;
}

html, body, .page { background: var(--night) }

h1, h2 { font-family: "Iowan Old Style", Georgia, "Liberation Serif", serif }

canvas { display: block; width: 100% }

/* The frame */

.page { display: flex; flex-direction: column; max-width: 1640px; min-height: min(100dvh, 64vw, 1000px); margin: 0 auto; padding: 0 20px var(--gutter); color: var(--ink) }

.masthead { display: flex; flex-wrap: wrap; align-items: center; gap: 8px 16px; padding: 10px 0; color: var(--cream) }
.masthead h1 { margin: 0 auto 0 0; font-size: 1.7rem; color: inherit }

.jobs { display: flex; gap: 4px }
.jobs button { display: flex; align-items: center; justify-content: center; gap: 0 6px; padding: 5px 10px; border-radius: 9px; color: #c9c2e6; font-size: 0.82rem; white-space: nowrap }
.jobs button:hover, .jobs [aria-pressed=true] { background: var(--dusk); color: white }
.jobs [aria-pressed=true] { box-shadow: inset 0 0 0 1.5px #ff7a93 }

.stars, .star { display: inline-flex }
.star { color: #8a82ab }
.star svg { width: 0.9em; height: 0.9em }
.star.earned svg { color: #e09a00; fill: var(--gold) }

.help-button { display: flex; padding: 6px; color: var(--cream); font-size: 1.3rem }
.help { width: min(36rem, 100vw - 24px); color: var(--ink) }
.help h2 { font-size: 1.5rem; outline: none }
.help li { margin-bottom: 8px }

main { display: grid; flex: 1; grid-template-columns: minmax(340px, 35%) minmax(0, 1fr); gap: var(--gutter) }
.roof, .desk { display: flex; flex-direction: column; gap: var(--gutter) }

.sheet { display: flex; flex-direction: column; gap: 8px; padding: 12px 16px; border-radius: 14px; background: var(--cream) }
.sheet h2 { display: flex; align-items: center; gap: 8px; margin: 0; font-size: 1.2rem; white-space: nowrap }
.sheet p { margin: 0 }

/* These keep room for the longest words, so that the map keeps still (src/views/room.stet). */
.roomy { display: grid; align-items: center }
.roomy > * { grid-area: 1 / 1; margin: 0 }
.room { visibility: hidden }
[data-for]::before { content: attr(data-for) }

.step { width: 22px; border-radius: 50%; background: var(--ink); color: var(--cream); font: 700 0.8rem/22px var(--font-sans); text-align: center }

/* The building, and the controls below it */

.scene { position: relative; overflow: hidden; border-radius: 14px; container-type: inline-size }
#scene { aspect-ratio: 480 / 500 }
.remark { position: absolute; top: 71.2%; left: 45%; max-width: 53%; margin: 0; padding: 1cqw 2.4cqw; border-radius: 3cqw 3cqw 3cqw 0; background: white; box-shadow: 0 2px 6px #40304f44; font: italic 3.4cqw/1.1 Georgia, "Liberation Serif", serif }

.controls { flex: 1 }
.controls > :not(header) { flex: 1; max-height: 64px }
.controls header { justify-content: space-between }
.setting { display: grid; grid-template-columns: 3rem 1fr 4.8rem; align-items: center; gap: 8px; font-weight: 500 }
.setting > span:last-child { font-weight: 700; text-align: end; font-variant-numeric: tabular-nums }
.setting input { width: 100% }
.setting .segmented { display: flex; grid-column: span 2; width: auto }
.setting button { flex: 1; padding-inline: 0 }
.setting.unused > :not(label) { opacity: 0.5 }

.controls footer { display: flex; align-items: center; justify-content: space-between; gap: 8px; color: var(--muted-foreground) }
.controls footer button { flex: none }
.outlook { line-height: 1.2; font-variant-numeric: tabular-nums }
.forecast { color: var(--ink) }
.spill { color: #b23a12; font-weight: 600 }

.ending { flex: 1; align-items: center; justify-content: center; gap: 14px; padding: 18px 20px }
.ending h2 { font-size: 1.7rem }
.ending ul { margin: 0; padding: 0; list-style: none }
.ending li { display: flex; align-items: center; gap: 10px; margin: 4px 0; font-size: 1rem }
.ending .star { font-size: 1.8rem }
.ending footer { display: flex; gap: 8px }
.ending p { text-align: center }
.missed { color: var(--muted-foreground) }

/* The advice and the meters */

.briefing { display: flex; flex-wrap: wrap; align-items: center; gap: 8px 20px; min-height: 72px; padding: 6px 16px; border-radius: 14px; background: var(--dusk); color: var(--cream) }
.briefing .roomy { flex: 1 1 280px; font-size: 0.95rem; line-height: 1.3 }

.meters { display: flex; gap: 18px; margin: 0; font-variant-numeric: tabular-nums }
.meter { display: block; min-width: 64px }
.meter:first-child { min-width: 140px }
.meter dt { color: #c9c2e6; font-size: 0.75rem }
.meter dd { margin: 0; color: #c9c2e6; white-space: nowrap }
.meter strong { color: white; font-size: 1.15rem }
.gauge, .gauge span { display: block; height: 5px; border-radius: 3px; background: var(--night) }
.gauge span { background: #45c8f5 }
.over strong { color: #ff9d8a }
.over .gauge span { background: #ff7a63 }

/* The graph */

.sheet > header { display: flex; align-items: center; gap: 4px 16px; min-height: 34px }

.plot { position: relative; min-width: 0; border-radius: 8px; background: white; box-shadow: 0 0 0 1px #e6dfd0 }
.plot canvas { position: absolute; inset: 0; height: 100%; border-radius: inherit; cursor: crosshair }
.readout { position: absolute; top: 10px; right: 12px; padding: 3px 10px; border-radius: 6px; background: var(--ink); color: white; font-variant-numeric: tabular-nums; pointer-events: none }
.readout:empty { padding: 0 }
.blank { position: absolute; top: 38%; left: 50%; translate: -50%; padding: 8px 14px; background: white; color: var(--muted-foreground); text-align: center }
.legend { position: absolute; bottom: 42px; left: 58px; display: flex; align-items: center; gap: 5px; font-size: 0.75rem; font-weight: 600; pointer-events: none }
.legend::before { content: ""; width: 26px; border-top: 2px dashed }
.skip { position: absolute; top: 10px; right: 12px }

.logbook { flex: 1 }
.logbook [role=tablist] { flex: 1; flex-wrap: wrap; row-gap: 0; min-width: 0; margin: 0 }
.swatch { width: 10px; height: 10px; border-radius: 50% }

.entry { display: flex; flex: 1; gap: 14px; margin: 0; padding: 0 }
.entry .plot { flex: 1; min-height: 215px }
.entry aside { display: flex; flex-direction: column; gap: 6px; width: 214px }
.entry h3 { margin: 0; font-size: 0.85rem }

.account { display: block; margin: 0; font-variant-numeric: tabular-nums }
.account div { display: flex; align-items: baseline; justify-content: space-between; padding: 2px 0 }
.account div:first-child { margin-bottom: 2px; border-bottom: 1px solid #ddd4c2 }
.account dd { margin: 0; font-weight: 700 }

.unmarked { padding: 4px 10px; border-radius: 8px; background: #ffecc2; font-weight: 600 }
.unmarked.done { background: #d9f2df }
.marks { display: flex; flex-wrap: wrap; gap: 4px }
.marks button { gap: 1px; padding-inline: 4px; font-size: 0.75rem }

/* The wall */

.repairs { flex: 1 }
/* On a laptop this has to fit in one row, since a second would be taken from the map. */
.repairs header { flex-wrap: wrap; column-gap: 6px }
.repairs .plot { flex: 1; min-height: 215px }

#wall { touch-action: none }

/* There's always room for both lines, so that the map doesn't move under the first guess. */
.tallies { display: flex; flex: 1 0 150px; flex-direction: column; justify-content: center; min-width: 0; height: 2lh; margin-left: 8px; line-height: 1.2; white-space: nowrap }
.explained { font-size: 0.78rem; font-weight: 600 }
.kit { display: flex; align-items: center; gap: 5px; white-space: nowrap }
.patch { width: 20px; height: 13px; border: 1.5px solid #a86a00; border-radius: 3px; background: var(--gold) }
.patch.used { border: 1.5px dashed #b5a98f; background: none }
.tools button { padding-inline: 5px; font-size: 0.78rem }
.final { background: var(--gold); color: var(--ink); font-weight: 700 }

/* To fit in the row, the two longest labels take two lines each. */
@media (min-width: 961px) {
  .patch-guesses, .final { width: 5.4em; padding: 0; font-size: 0.78rem; line-height: 1.05; white-space: normal }
  .repairs .ghost { padding-inline: 5px; font-size: 0.78rem }
}

/* Narrow screens */

@media (max-width: 1240px) {
  .jobs .title { display: none }
}

@media (max-width: 960px) {
  .page { max-width: 640px; padding-inline: 10px }
  main { grid-template-columns: minmax(0, 1fr) }
  .roof, .desk { display: contents }
  .jobs { flex-basis: 100%; order: 1 }
  .jobs button { flex: 1; padding-inline: 0 }
  .entry .plot, .repairs .plot { min-height: 280px }

  /* The sheets are stacked here, so the advice stays in view above whichever is showing. */
  .briefing { position: sticky; top: 0; z-index: 1; order: -1; gap: 2px 20px; box-shadow: 0 2px 8px #0006 }
  .briefing .roomy { min-height: 3lh; font-size: 0.85rem }
  html { scroll-padding-top: 130px }
}

/* In a low window, or a very large font, the advice would leave no room for the map. */
@media (max-width: 960px) and (max-height: 600px), (max-width: 960px) and (max-height: 25em) {
  .briefing { position: static }
  html { scroll-padding-top: 0 }
}

@media (max-width: 660px) {
  .masthead h1 { font-size: 1.45rem }
  .controls footer { flex-direction: column; align-items: stretch; max-height: none }
  .logbook header { flex-wrap: wrap }
  .logbook [role=tablist] { flex-basis: 100% }
  .entry { flex-direction: column }
  .entry aside { width: auto }
  .repairs > header { display: contents }
  .patch-guesses, .repairs .final { order: 1 }
  .repairs .ghost { order: 2 }
  .repairs button, .tools { width: 100% }
  .tallies { flex: none; margin: 0 }
}
