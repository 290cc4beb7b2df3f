@import "stet/look";

/* The teal is the Indian Ocean's. Violet is kept for private messages, so that they can't be mistaken for the rest. */
@palette { color: #0b6e69; gray: warm }

:root {
  --radius: 0.75rem;
  --font-heading: "Iowan Old Style", "Palatino Linotype", Palatino, Georgia, serif;
}

.brand { display: inline-flex; align-items: center; gap: 0.5rem; font: 700 1.25rem var(--font-heading); color: var(--primary-text); text-decoration: none }
.account-button { padding-inline: 0.25rem }
.person { display: inline-flex; align-items: center; gap: 0.6rem; font-weight: 500 }

.welcome { display: grid; grid-template-columns: repeat(auto-fit, minmax(min(20rem, 100%), 1fr)); gap: 2rem 4rem; align-items: center; align-content: center; max-width: 60rem; min-height: 100dvh; margin-inline: auto; padding: 1.5rem }
.welcome h1 { font-size: clamp(1.75rem, 5vw, 2.75rem); line-height: 1.15 }
.welcome p { font-size: 1.1rem; color: var(--muted-foreground) }

.sign-in { width: 100%; max-width: 24rem; margin-inline: auto }
.signed-out { visibility: hidden }
.sign-in-again { width: 26rem; border: 0; background: none; box-shadow: none }
.sign-in-again[open] { display: grid; gap: 1rem }
.sign-in-again > .row { order: -1 }
.sign-in-again::backdrop { background: var(--background) }

/* A conversation or a private thread. */
.room { display: flex; flex-direction: column; height: calc(100dvh - var(--look-bars)); min-width: 0; padding: 0; gap: 0; overflow: hidden }
.room > header { display: flex; align-items: center; gap: 0.75rem; padding: 0.7rem 1.25rem; border-bottom: 1px solid var(--border) }
.room hgroup { flex: 1; min-width: 0; gap: 0 }
.room h1 { font-size: 1.2rem; line-height: 1.3; overflow-wrap: anywhere }
.room hgroup p { display: flex; align-items: center; gap: 0.35rem; margin: 0; font-size: 0.875rem; color: var(--muted-foreground) }
.room > footer { display: grid; gap: 0.6rem; padding: 0.75rem 1.25rem; border-top: 1px solid var(--border) }

.pace { display: flex; align-items: center; gap: 0.75rem; padding: 0.45rem 1.25rem; border-bottom: 1px solid var(--border); font-size: 0.875rem; color: var(--muted-foreground) }
.meter { --fill: var(--primary-text); display: inline-flex; flex: none; align-items: center; gap: 0.45rem; font-size: 0.8125rem; font-weight: 600; color: var(--fill); white-space: nowrap }
.meter.nearly { --fill: light-dark(#9a5b00, #f0b350) }
.meter.paused { --fill: light-dark(#b3261e, #ff9a90) }
.dots { display: inline-flex; gap: 3px }
.dots i { width: 0.6rem; height: 0.6rem; border: 1.5px solid var(--fill); border-radius: 50%; opacity: 0.4 }
.dots i.filled { background: var(--fill); opacity: 1 }
.pause { font-size: 0.9rem }

.log { flex: 1; min-height: 0; overflow-y: auto; background: light-dark(#f7f3ec, #171512); outline-offset: -2px }
.log ol { display: flex; flex-direction: column; gap: 0.5rem; max-width: 52rem; margin: 0 auto; padding: 1rem 1.25rem; list-style: none }
.log li { margin: 0 }
.day, .more { align-self: center; padding-block: 0.4rem; font-size: 0.8125rem; color: var(--muted-foreground) }
.message { display: flex; flex-direction: column; align-items: start; gap: 0.3rem }
.message.mine { align-items: end }
.bubble { max-width: min(34rem, 88%); padding: 0.5rem 0.85rem 0.35rem; border-radius: 1rem 1rem 1rem 0.25rem; background: light-dark(#fff, #292623); box-shadow: 0 1px 1px #0002 }
.mine .bubble { border-radius: 1rem 1rem 0.25rem 1rem; background: light-dark(#d5eeea, #12403d) }
.from-chaperone .bubble { background: light-dark(#fdf0cf, #41341a) }
.bubble p { margin: 0 }
.bubble .author { font-size: 0.8125rem; color: var(--muted-foreground) }
.bubble .author b { color: var(--foreground) }
.bubble .text { white-space: pre-wrap; overflow-wrap: anywhere }
.bubble time { display: block; text-align: end; font-size: 0.75rem; color: var(--muted-foreground) }
.review.ghost { color: var(--primary-text) }

.place { display: flex; align-items: center; justify-content: center; gap: 0.4rem; padding-block: 0.5rem; font-size: 0.8125rem; font-weight: 600; color: var(--primary-text); scroll-margin-top: 5rem }
.place::before, .place::after { content: ""; flex: 1; border-top: 2px solid; opacity: 0.45 }
.place time { font-weight: 400; color: var(--muted-foreground) }
.place.unstarted { color: var(--muted-foreground) }

.composer { display: flex; flex-flow: row wrap; align-items: end; gap: 0.5rem; max-width: none }
.composer > div { flex: 1; min-width: 0 }
.composer textarea { display: block; width: 100%; min-height: 2.5rem; max-height: 9rem; resize: none }
.composer > button { min-height: 2.5rem }
