@import "stet/look";

@palette { color: #f08a3c; gray: warm }

:root {
  color-scheme: dark;
  --font-heading: "Iowan Old Style", "Palatino Linotype", Palatino, Georgia, "Liberation Serif", serif;
  --font-size: 15px;
  --ember: #f5a254;
  --panel: #241c18;
  --edge: #43362e;
}

body { background: var(--background) }

/* The picture is as large as it can be while the workbench still fits under it. The orders are the
   tallest task, but it doesn't go below 1280px for them, since the openings would then take two rows. */
main {
  position: relative;
  width: min(100%, max(1120px, min(1280px, (100dvh - 258px) * 1280 / 540), (100dvh - 304px) * 1280 / 540));
  margin-inline: auto;
}

/* The longest words lie unseen under the real ones, and set the size. All digits are equally wide. */
.reserved { display: grid; font-variant-numeric: tabular-nums }
.reserved::after { content: attr(data-longest); visibility: hidden }
.reserved > *, .reserved::after { grid-area: 1 / 1 }

.masthead { padding: 1rem }
.masthead h1 { margin: 0; font-size: 1.9rem; font-weight: 500; color: #fff3df }
.masthead p { max-width: 24rem; margin: 0.25rem 0 0; color: #f3e2d2 }

@media (min-width: 1000px) {
  .masthead { position: absolute; z-index: 1; padding: 1.25rem 1.5rem; pointer-events: none; text-shadow: 0 1px 8px #10142e }
  .masthead h1 { font-size: 2.2rem }
  .picture .unread { left: 24rem }
}

/* The picture */

.picture { position: relative }
.hillside { overflow-x: auto }
.stage { position: relative; min-width: 960px; aspect-ratio: 1280 / 540; user-select: none }
.stage canvas { position: absolute; inset: 0; width: 100%; height: 100% }

/* A scroll is rounded to a whole pixel, which could cut off the picture's edge. */
#scene { scroll-margin-block: 0.5px }

.hotspot { position: absolute; min-width: 0; min-height: 0; padding: 0; border-radius: 5px; cursor: pointer }
.hotspot:hover { background: #ffffff1c; box-shadow: inset 0 0 0 1.5px #ffe9c9aa }
.hotspot[aria-disabled="true"] { background: none; box-shadow: none; opacity: 1; cursor: default }
.hotspot[aria-current="true"] { box-shadow: inset 0 0 0 2px #fff3df, 0 0 0 1px #0008 }
.figure { position: absolute; top: 1px; left: 50%; translate: -50%; padding: 0 3px; border-radius: 3px; font-size: 0.73rem; line-height: 1.25; white-space: nowrap; background: #140e0cc0; color: #fff }
.hotspot:focus-visible { outline: 2px solid #fff; outline-offset: -1px }

/* This lies over the sky, so that nothing moves when it goes. */
.unread { position: absolute; top: 0.6rem; inset-inline: 0.75rem; width: fit-content; margin: 0 auto; padding: 0.4rem 0.75rem; pointer-events: none }

.tally { position: absolute; right: 21.5%; bottom: 2.5%; display: grid; max-width: 34%; text-align: end; color: #d9c7b4 }
.tally strong { font: 500 1.3rem var(--font-heading); color: #fff3df }
.swipe { display: none; margin: 0.3rem 0 0; font-size: 0.85rem; text-align: center; color: var(--muted-foreground) }
.short { color: #ff9d8a }

/* A narrow screen scrolls along the kiln, so that each pot is big enough to tap. */
@media (max-width: 959px) {
  .stage.burning { min-width: 0 }
  .swipe { display: block }
  .tally { position: static; display: flex; flex-wrap: wrap; justify-content: center; align-items: baseline; gap: 0 0.75rem; max-width: none; padding: 0.3rem 0.75rem; text-align: center }
  .tally .reserved { flex-basis: 100% }
}

/* Here the tally lies over the picture, and can't push anything. */
@media (min-width: 960px) {
  .tally .reserved::after { content: none }
}

/* The workbench */

.bench { display: grid; gap: 0.6rem; grid-template-columns: minmax(0, 1fr); margin: 0; padding: 0.4rem 1.25rem }
.bench > header, .bench footer { display: flex; flex-wrap: wrap; align-items: center; gap: 0.5rem 1rem }
.bench .end { margin-inline-start: auto }
.bench [role="tablist"] { max-width: 100%; margin: 0 }
.bench [role="tabpanel"] { display: grid; gap: 0.4rem; grid-template-columns: minmax(0, 1fr); padding: 0 }
.bench h2 { display: flex; justify-content: space-between; align-items: baseline; gap: 0.5rem; margin: 0; font: 500 1.2rem/1.3 var(--font-heading) }
.bench h2 small { font: 0.87rem var(--font-sans); color: var(--muted-foreground) }
.hint { flex: 1 1 20rem; margin: 0; color: var(--muted-foreground) }

.palette { display: flex; flex-wrap: wrap; gap: 0.75rem 1.5rem }
.choices { display: grid; flex: 1 1 28rem; grid-template-columns: repeat(auto-fit, minmax(4.6rem, 1fr)); gap: 0.4rem }
.glazes { display: grid; flex: 1 1 36rem; grid-template-columns: repeat(3, 1fr); gap: 0.4rem }

.choice {
  display: grid;
  place-items: center;
  align-content: center;
  gap: 0.3rem;
  padding: 0.5rem;
  border: 1px solid var(--edge);
  border-radius: 8px;
  background: var(--panel);
}

.choice:hover { border-color: #7d6656 }
.choice[aria-pressed="true"] { border-color: var(--ember); background: #3a281b }
.choice canvas, .choice svg { width: 60px; height: 60px }
.choice svg { padding: 18px 12px 6px; box-sizing: border-box; color: var(--muted-foreground) }

.glaze { grid-template-columns: auto 1fr; justify-items: start; gap: 0 0.6rem; padding: 0.35rem 0.7rem; text-align: start }
.glaze small { color: var(--muted-foreground) }
.swatch { grid-row: span 2; width: 1.7rem; height: 1.7rem; border-radius: 50%; background: radial-gradient(circle at 32% 28%, #fff9 0 6%, #fff0 30%), var(--glaze) }
.amber { --glaze: #b96a16 }
.oribe { --glaze: #2c7a48 }
.lapis { --glaze: #2848a8 }
.shino { --glaze: #f0d5b8 }
.celadon { --glaze: #7cc0ae }
.bare { --glaze: #93452a }

.stations { display: grid; grid-template-columns: repeat(auto-fit, minmax(14rem, 1fr)); gap: 0.5rem }
.station { display: grid; align-content: start; gap: 0.2rem; padding: 0.5rem 0.75rem; border-radius: 8px; background: var(--panel) }
.setting { display: flex; justify-content: space-between; align-items: center; gap: 0.5rem; white-space: nowrap }
.segmented button[aria-pressed="true"] { background: #6b4020; color: #fff }

/* The chart of the whole night stands beside the hour's settings, or above them if there's no room. */
.dampers { display: grid; grid-template-columns: minmax(0, 1fr); gap: 0.5rem; align-items: start }
.dampers [role="tabpanel"] { container-type: inline-size }
.dampers .stations { grid-template-columns: repeat(auto-fit, minmax(16rem, 1fr)) }
.whole-night { gap: 2px; padding: 0.2rem 0.5rem; font-size: 0.72rem; line-height: 16px; color: var(--muted-foreground); user-select: none }
.room { position: relative; padding-top: 2px; border-top: 1px solid var(--edge) }
.room b { position: absolute; font-weight: 600; color: #d9c7b4 }
.band { display: grid; grid-template-columns: 6.2rem minmax(0, 1fr); align-items: center }
.band > span { padding-inline-end: 0.3rem; text-align: end; white-space: nowrap }
.bench .band > div { display: grid; grid-template-columns: repeat(12, minmax(0, 1fr)); gap: 0; border: 0; box-shadow: none; overflow: visible }
.bench .band h2 { color: #fff3df }
.bench .band [role="tab"] { min-width: 0; height: 2lh; min-height: 0; margin: 0; padding: 0; justify-content: center; border: 0; border-radius: 5px; box-shadow: none; font: inherit; letter-spacing: -0.04em }
.bench .band [role="tab"][aria-selected="true"] { background: #6b4020; color: #fff }

/* A bar is as thick as its opening is wide. */
.whole-night i { height: 1lh; background: linear-gradient(var(--bar) 0 0) center / calc(100% - 1px) var(--thickness) no-repeat }
.band i { cursor: pointer }
.band i.shown { background-color: #6b4020 }
.gap-open { --bar: var(--ember); --thickness: 9px }
.gap-half { --bar: #d9cbad; --thickness: 5px }
.gap-shut { --bar: #8a7768; --thickness: 1px }

/* A bar doesn't alter at a matched change, so a pin stands where that hour begins. */
.matched { position: relative }
.matched::before { content: ""; position: absolute; inset: 0 auto 0 -1.5px; border-left: 3px solid #fff; border-radius: 2px; box-shadow: 0 0 0 1.5px var(--panel) }
.legend .matched::before { left: 60% }
.legend { display: flex; justify-content: end; gap: 0.6rem; margin: 0 }
.legend span { display: grid; grid-template-columns: 1rem auto; gap: 0.3rem }

@media (min-width: 1000px) {
  .dampers { grid-template-columns: 24rem minmax(0, 1fr) }
  .dampers .stations { grid-template-columns: repeat(2, 1fr) }
  .whole-night { line-height: 12px }

  /* Drawn tighter, all four stations fit beside the chart. */
  @container (min-width: 52rem) {
    .dampers .stations { grid-template-columns: repeat(4, 1fr) }
    .dampers .stations .station { padding-inline: 0.5rem; font-size: 0.87rem }
    .dampers .stations h2 { gap: 0.2rem; font-size: 0.95rem; white-space: nowrap }
    .dampers .stations h2 small { font-size: 0.75rem }
    .dampers .setting { gap: 0.2rem }
    .dampers .segmented button { min-width: 0; padding-inline: 0.25rem }
  }
}

.share { flex: none; text-align: end }
.station:has(.orders) { grid-template-rows: 1fr; align-content: stretch }
.orders { display: grid; grid-template-columns: repeat(12, 1fr); height: 96px; margin-top: 8px; cursor: crosshair; touch-action: pan-y; user-select: none }
.orders > div { position: relative; display: flex; flex-direction: column-reverse; min-width: 0; height: 96px; padding-inline: 2px; border-radius: 3px }
.orders > div:nth-child(6n + 1), .orders > div:nth-child(6n + 2), .orders > div:nth-child(6n + 3) { background: #ffffff08 }
.orders > div:hover { background: #ffffff1a }
.orders > div.airless { background-image: repeating-linear-gradient(135deg, #8fb4e066 0 1.5px, #0000 1.5px 6px) }
.orders i { flex: none; height: 7px; margin-top: 1px; border-radius: 4px; background: linear-gradient(#e0ad6c, #a5703a); box-sizing: border-box }
.orders i.unfilled { border: 1px solid #ff7f6a; background: none }
.orders b { flex: none; font-size: 0.75rem; font-weight: 500; line-height: 1; text-align: center; color: #d9c7b4 }
.hours { display: grid; grid-template-columns: repeat(4, 1fr); font-size: 0.75rem; line-height: 1.1; color: var(--muted-foreground) }
.rake { display: flex; align-items: center; gap: 0.5rem; height: 1.6rem; margin: 0; font-size: 0.87rem; white-space: nowrap }

.snag { flex: 1 1 14rem; margin: 0; line-height: 1.15; text-align: end }
.snag .reserved { align-items: center }
.clock { width: 6.2rem; font: 500 1.5rem var(--font-heading); font-variant-numeric: tabular-nums; white-space: nowrap }
.timeline { flex: 1 1 9rem; width: auto }
.thermometer { color: var(--ember); font-variant-numeric: tabular-nums }
.watch { width: 100%; aspect-ratio: 280 / 100; border-bottom: 1px solid var(--edge) }
.doing { margin: 0.2rem 0 0; color: var(--muted-foreground) }

.masthead .harvest { font: 1.45rem var(--font-heading); color: #fff }

.inspector { display: grid; grid-template-columns: 192px minmax(0, 1fr) minmax(0, 500px); gap: 1.25rem; align-items: center }
#portrait { width: 100%; aspect-ratio: 1; border-radius: 8px }
#history { width: 100%; aspect-ratio: 500 / 192; border-radius: 8px; background: var(--panel) }
.story { display: grid; gap: 0.3rem }
.story p { margin: 0 }
.bench .story h2 { justify-content: start; align-items: center; font-size: 1.6rem }
.story .badge { font-family: var(--font-sans) }
.figures { display: flex; flex-wrap: wrap; gap: 0.2rem 1.4rem; margin: 0.3rem 0 0; line-height: 1.25 }
.figures dt { font-size: 0.85rem; color: var(--muted-foreground) }
.figures dd { margin: 0; font-weight: 600 }

.commissions { display: grid; grid-template-columns: repeat(auto-fit, minmax(12.5rem, 1fr)); gap: 0.5rem; margin: 0; padding: 0; list-style: none }
.commissions li { grid-template-rows: auto 1fr; min-height: 8rem; margin: 0; padding: 0.75rem; align-content: stretch }
.commissions p { margin: 0 }
.commissions progress { width: 100% }
.commissions .badge { font-family: var(--font-sans) }
.met { box-shadow: inset 0 0 0 1px #4c9a6a }

@media (max-width: 999px) {
  .inspector { grid-template-columns: minmax(0, min(30%, 192px)) minmax(0, 1fr); gap: 0.75rem; align-items: start }
  #history { grid-column: span 2; max-width: 640px }
}

@media (max-width: 640px) {
  .bench { padding-inline: 0.75rem }
  .bench [role="tablist"] { flex: 1 1 100%; justify-content: space-between; gap: 0.5rem }
  .bench [role="tab"] { flex: 0 1 auto; height: auto; padding-block: 0.25rem; line-height: 1.2; white-space: normal; text-align: center }
  .bench .segmented.end { margin-inline: auto }
  .snag { flex-basis: 100%; text-align: center }
  .choices { grid-template-columns: repeat(3, 1fr) }
  .glazes { grid-template-columns: repeat(2, 1fr) }
}
