@import "stet/look";

/* The build works out the page's other colors from this one. */
@palette { color: #8c3a55; gray: warm }

:root {
  --radius: 0.75rem;
  --font-heading: "Iowan Old Style", "Palatino Linotype", Palatino, Georgia, "Noto Serif", serif;
}

h1 { font-size: 2rem; font-weight: 500 }
h2, h3 { font-family: var(--font-heading); font-size: 1.25rem; font-weight: 500 }
.brand { font-family: var(--font-heading); font-size: 1.25rem; color: var(--primary-text) }
.account { display: flex; align-items: center; gap: 0.5rem; color: inherit; text-decoration: none }
.account-name { max-width: 12rem; overflow: hidden; text-overflow: ellipsis; white-space: nowrap }

/* On a tablet the bar has room for the sections, but not for the names beside them. */
@media (max-width: 66rem) { .account-name { display: none } }
@media (min-width: 40rem) and (max-width: 54rem) { .brand-name { display: none } }

.count {
  margin-inline-start: 0.375rem;
  padding: 0.0625rem 0.375rem;
  border-radius: 1rem;
  background: var(--primary);
  color: var(--primary-foreground);
  font-size: 0.75rem;
}
label small { display: block; color: var(--muted-foreground); font-weight: 400 }

main.flow > section { border-top-color: var(--border); border-top-width: 1px }
.empty { border: 1px dashed var(--border); border-radius: var(--radius) }

/* A main column and a narrower one, which goes under it on a phone. */
.panels { display: grid; grid-template-columns: minmax(0, 1fr); gap: 1.25rem; align-items: start }
.pair { display: grid; grid-template-columns: 1fr 1fr; gap: 1rem; align-items: start }
form:has(.panels) { max-width: none }

@media (min-width: 52rem) {
  .panels { grid-template-columns: minmax(0, 3fr) minmax(0, 2fr) }
  form .panels { grid-template-columns: minmax(0, 2fr) minmax(0, 3fr) }
}

/* Signing in */
.welcome {
  display: grid;
  grid-template-columns: repeat(auto-fit, minmax(min(20rem, 100%), 1fr));
  gap: 2rem 4rem;
  align-items: center;
  align-content: center;
  max-width: 62rem;
  min-height: 100dvh;
  margin-inline: auto;
  padding: 1.5rem;
}
.welcome .brand { display: flex; align-items: center; gap: 0.5rem }
.welcome h1 { font-size: clamp(2.25rem, 6vw, 3.5rem); line-height: 1.05 }
.fan { position: relative; height: 9rem }
.fan span {
  position: absolute;
  bottom: 0.5rem;
  left: 7rem;
  width: 2rem;
  height: 8.5rem;
  border-radius: 0.5rem 0.5rem 1rem 1rem;
  background-image: linear-gradient(#fff3, transparent 40%, #0002);
  box-shadow: 0 1px 3px #0004;
  transform-origin: 50% calc(100% - 1rem);
}
.lead { font-size: 1.125rem; color: var(--muted-foreground) }
.sign-in { width: 100%; max-width: 24rem; margin-inline: auto }
.signed-out { visibility: hidden }
.sign-in-again { width: 26rem; border: 0; background: none; box-shadow: none }
.sign-in-again[open] { display: grid; gap: 1rem }
.sign-in-again > .row { order: -1 }
.sign-in-again::backdrop { background: var(--background) }
fieldset[name=code] { display: contents }

.refusal {
  display: grid;
  justify-items: center;
  gap: 1.5rem;
  max-width: 32rem;
  margin-inline: auto;
  padding: 15dvh 1rem 1rem;
  text-align: center;
}
.refusal > svg { width: 3rem; height: 3rem; color: var(--primary-text) }
.refusal h1 { font-size: 1.5rem }

/* Swatches */
.dot {
  display: inline-block;
  flex: none;
  width: var(--dot-size, 1.25rem);
  height: var(--dot-size, 1.25rem);
  border-radius: 50%;
  background-image: linear-gradient(135deg, #fff4, transparent 55%);
  box-shadow: inset 0 0 0 1px light-dark(#0002, #fff3);
  print-color-adjust: exact;
}
.named { display: flex; align-items: center; gap: 0.625rem }
.swatches { display: flex; flex-flow: row wrap; gap: 0.5rem }
.swatches input {
  appearance: none;
  width: 1.75rem;
  height: 1.75rem;
  margin: 0;
  border: 1px solid light-dark(#0002, #fff3);
  border-radius: 50%;
  cursor: pointer;
}
.swatches input:checked { box-shadow: 0 0 0 2px var(--card), 0 0 0 4px var(--foreground) }
h1 .dot { --dot-size: 2rem }
.named > span:has(.name) { display: grid; min-width: 0; overflow-wrap: anywhere }
.named small { color: var(--muted-foreground); font-weight: 400 }
.strip { display: flex; gap: 2px; height: 1.75rem; overflow: hidden; border-radius: 0.5rem }
.strip span { flex-basis: 0; min-width: 3px; box-shadow: inset 0 0 0 1px #0001 }
.strip .is-closed { background-image: repeating-linear-gradient(135deg, #fff4 0 3px, transparent 3px 9px) }

/* Cards that are links */
.tiles {
  display: grid;
  grid-template-columns: repeat(auto-fill, minmax(min(18rem, 100%), 1fr));
  gap: 1rem;
  padding: 0;
  list-style: none;
}
.tiles > li { display: grid; margin: 0 }
.tile { display: grid; align-content: start; gap: 0.75rem; color: inherit; text-decoration: none }
.tile:hover { border-color: var(--primary) }
.tile h3 { overflow-wrap: anywhere }
.retired .tile { opacity: 0.7 }

.is-behind { opacity: 0.25; filter: blur(3px); transition: opacity 0s 0.3s, filter 0s 0.3s }
.versions [aria-current] { border-color: var(--primary); color: var(--primary-text) }
.written [role=tree] { max-height: 30rem; --dot-size: 1rem }
.written .dot { margin-inline-end: 0.25rem }

/* Visits */
.listed-bowl { display: grid; gap: 0.125rem; overflow-wrap: anywhere }
.listed-bowl small + .strip { height: 1rem }
.marked { display: flex; align-items: center; gap: 0.5rem }
.marked .badge { flex: none }
.ingredient-search { display: grid; gap: 0.375rem; max-width: 26rem }
.findings [role=status] { margin: 0; font-weight: 600; overflow-wrap: anywhere }
.by { flex-wrap: nowrap }
.person { display: grid; min-width: 0; overflow-wrap: anywhere }
.email { overflow-wrap: anywhere }
.person small { color: var(--muted-foreground) }
.facts { display: flex; flex-wrap: wrap; gap: 0.5rem 2rem; margin: 0 }
.facts div { display: grid }
.facts dt { color: var(--muted-foreground); font-size: 0.8125rem; font-weight: 400 }
.facts dd { margin: 0; font-size: 1.125rem; font-weight: 600 }
.notes { white-space: pre-line; overflow-wrap: anywhere }
.until { justify-self: start; white-space: normal }
hgroup p:has(.until) { display: flex; flex-wrap: wrap; align-items: center; gap: 0.375rem 0.75rem }
.colorist-field { display: grid; gap: 0.375rem }
.colorist-field input { width: 100% }
.colorist-field [role=option] { max-width: min(22rem, 78vw); height: auto; white-space: normal; overflow-wrap: anywhere }
.directory-search { width: min(24rem, 100%) }
.directory { grid-template-columns: repeat(auto-fill, minmax(min(26rem, 100%), 1fr)) }
.directory > li { display: flex; align-items: center; gap: 0.75rem }
.directory .person { flex: 1 }
.requests article > * { margin-block: 0 }
.requests form { max-width: none }
.sharing .list:empty { display: none }
.requests { align-items: start; --column-width: 22rem }
