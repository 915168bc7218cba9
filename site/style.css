@import "stet/look";

/* The build works out the page's other colors from this one. */
@palette { color: #8c3a55; gray: warm }

:root {
  --radius: 0.75rem;
  --font-heading: "Iowan Old Style", "Palatino Linotype", Palatino, Georgia, "Noto Serif", serif;
}

h1 { font-size: 2rem; font-weight: 500 }
h2 { font-size: 1.25rem; font-weight: 500 }
.brand { font-family: var(--font-heading); font-size: 1.25rem; color: var(--primary-text) }
.account { display: flex; align-items: center; gap: 0.5rem; color: inherit; text-decoration: none }
.columns { align-items: start }

/* Signing in */
.welcome {
  display: grid;
  grid-template-columns: repeat(auto-fit, minmax(min(20rem, 100%), 1fr));
  gap: 2rem 4rem;
  align-items: center;
  align-content: center;
  max-width: 62rem;
  min-height: 100dvh;
  margin-inline: auto;
  padding: 1.5rem;
}
.welcome .brand { display: flex; align-items: center; gap: 0.5rem }
.welcome h1 { font-size: clamp(2.25rem, 6vw, 3.5rem); line-height: 1.05 }
.lead { font-size: 1.125rem; color: var(--muted-foreground) }
.sign-in { width: 100%; max-width: 24rem; margin-inline: auto }
.signed-out { visibility: hidden }
.sign-in-again { width: 26rem; border: 0; background: none; box-shadow: none }
.sign-in-again[open] { display: grid; gap: 1rem }
.sign-in-again > .row { order: -1 }
.sign-in-again::backdrop { background: var(--background) }
fieldset[name=code] { display: contents }

.refusal { justify-items: center; align-items: center; padding-top: 20dvh; text-align: center }
.refusal > svg { width: 3rem; height: 3rem; color: var(--primary-text) }
.refusal h1 { font-size: 1.5rem }
