@import "stet/look";

/* The teal is the Indian Ocean's. Violet is kept for private messages, so that they can't be mistaken for the rest. */
@palette { color: #0b6e69; gray: warm }

:root {
  --radius: 0.75rem;
  --font-heading: "Iowan Old Style", "Palatino Linotype", Palatino, Georgia, serif;
}

.brand { display: inline-flex; align-items: center; gap: 0.5rem; font: 700 1.25rem var(--font-heading); color: var(--primary-text); text-decoration: none }
.account-button { padding-inline: 0.25rem }
.person { display: inline-flex; align-items: center; gap: 0.6rem; font-weight: 500 }

.welcome { display: grid; grid-template-columns: repeat(auto-fit, minmax(min(20rem, 100%), 1fr)); gap: 2rem 4rem; align-items: center; align-content: center; max-width: 60rem; min-height: 100dvh; margin-inline: auto; padding: 1.5rem }
.welcome h1 { font-size: clamp(1.75rem, 5vw, 2.75rem); line-height: 1.15 }
.welcome p { font-size: 1.1rem; color: var(--muted-foreground) }

.sign-in { width: 100%; max-width: 24rem; margin-inline: auto }
.signed-out { visibility: hidden }
.sign-in-again { width: 26rem; border: 0; background: none; box-shadow: none }
.sign-in-again[open] { display: grid; gap: 1rem }
.sign-in-again > .row { order: -1 }
.sign-in-again::backdrop { background: var(--background) }
