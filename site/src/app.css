/* On a short screen the page narrows, so that the picture and the desk both stay in sight. */
.club {
  max-width: clamp(960px, (100dvh - 205px) * 800 / 520 + 340px, 1500px);
  margin: 0 auto;
  padding: 0 20px 48px;
  background: none;
}

header { display: flex; align-items: center; gap: 20px; height: 62px; }
header p { margin: 0; color: var(--soft); }
.tools { display: flex; margin-left: auto; }

h1 { margin: 0; font: italic 600 1.6rem var(--serif); letter-spacing: 0; white-space: nowrap; }
h1 em { color: #ffe3f0; text-shadow: 0 0 4px var(--pink), 0 0 16px var(--pink), 0 0 32px var(--pink); }

main {
  display: grid;
  grid-template: "workshop order" auto "workshop words" 1fr / minmax(0, 1fr) 280px;
  gap: 12px 20px;
}

.workshop { grid-area: workshop; display: grid; grid-template-columns: minmax(0, 1fr); align-content: start; gap: 12px; }

@media (max-width: 860px) {
  .club { padding: 0 10px 32px; }
  header { height: 54px; }
  header p { display: none; }
  h1 { font-size: 1.35rem; }
  main { grid-template: "order" "workshop" "words" / minmax(0, 1fr); gap: 10px; }
}

/* On a phone on its side, the desk stands beside the picture. That's as large as the screen allows,
   and never smaller than the 370px of an upright phone. stage.stet has this query too. */
@media (min-width: 560px) and (max-height: 520px) {
  .club { padding: 0 6px 32px; }
  header { height: 44px; }
  header p { display: none; }
  main { grid-template: "order" "workshop" "words" / minmax(0, 1fr); gap: 6px; }

  .workshop {
    grid-template-columns: clamp(370px, (100svh - 104px) * 800 / 520, 100% - 256px) minmax(0, 1fr);
    gap: 6px;
    scroll-margin: 6px;
  }
}
