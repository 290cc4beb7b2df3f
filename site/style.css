@import "stet/look";

/* The teal is the Indian Ocean's. Violet is kept for private messages, so that they can't be mistaken for the rest. */
@palette { color: #0b6e69; gray: warm }

:root {
  --radius: 0.75rem;
  --font-size: 0.9375rem;
  --paper: light-dark(#f7f3ec, #171512);
  --font-heading: "Iowan Old Style", "Palatino Linotype", Palatino, Georgia, serif;
}

.brand { display: inline-flex; align-items: center; gap: 0.5rem; font: 700 1.25rem var(--font-heading); color: var(--primary-text); text-decoration: none }
.shell:has(.inbox) > header { padding-inline: 1.25rem }
.account-button { padding-inline: 0.25rem }
.account-button .wide-only { max-width: 14vw; overflow: hidden; text-overflow: ellipsis }
dialog [role=combobox] { width: 100% }
dialog [role=option] { white-space: normal; overflow-wrap: anywhere }
.badges { display: inline-flex; flex-wrap: wrap; align-items: center; gap: 0.25rem 0.5rem }
.person { display: inline-flex; align-items: center; gap: 0.6rem; font-weight: 500 }

/* The band along the top is a kanga's border. */
.welcome::before { content: ""; position: absolute; inset: 0 0 auto; height: 1.5rem; border-block: 0.25rem solid #e0a526; background: conic-gradient(from 135deg at 50% 15%, #f7f3ec 90deg, #0b6e69 0) 0 0 / 1.7rem 100% }
.welcome { display: grid; grid-template-columns: repeat(auto-fit, minmax(min(20rem, 100%), 1fr)); gap: 2rem 4rem; align-items: center; align-content: center; max-width: 60rem; min-height: 100dvh; margin-inline: auto; padding: 3rem 1.5rem }
.welcome h1 { font-size: clamp(1.75rem, 5vw, 2.75rem); line-height: 1.15 }
.welcome p { font-size: 1.1rem; color: var(--muted-foreground) }

.welcome .brand { font-size: 1.5rem }
.sign-in { width: 100%; max-width: 24rem; margin-inline: auto }
.signed-out { visibility: hidden }
.sign-in-again { width: 26rem; border: 0; background: none; box-shadow: none }
.sign-in-again[open] { display: grid; gap: 1rem }
.sign-in-again > .row { order: -1 }
.sign-in-again::backdrop { background: var(--background) }

/* The list of conversations, and whatever is open beside it. */
.inbox { display: grid; grid-template-columns: 23rem minmax(0, 1fr); height: calc(100dvh - var(--look-bars)) }
.rooms { overflow-y: auto; padding: 0.25rem 0.6rem 1rem; border-inline-end: 1px solid var(--border) }
.rooms h2 { margin: 1rem 0.65rem 0.4rem; font: 600 0.75rem var(--font-sans); letter-spacing: 0.05em; text-transform: uppercase; color: var(--muted-foreground) }
.rooms ul { display: grid; grid-template-columns: minmax(0, 1fr); gap: 2px; margin: 0; padding: 0; list-style: none }
.rooms li { margin: 0 }
.rooms a { display: flex; align-items: start; gap: 0.7rem; padding: 0.65rem; border-radius: var(--radius); color: inherit; text-decoration: none }
.rooms a:hover { background: var(--muted) }
.rooms a[aria-current] { background: light-dark(#dff1ee, #12403d) }
.rooms a > div { display: grid; flex: 1; grid-template-columns: minmax(0, 1fr); gap: 0.1rem; min-width: 0 }
.line { display: flex; align-items: center; justify-content: space-between; gap: 0.5rem; margin: 0 }
.line b, .preview { overflow: hidden; text-overflow: ellipsis; white-space: nowrap }
.line > time, .rooms .outlook { flex: none; font-size: 0.8125rem; color: var(--muted-foreground) }
.preview { margin: 0; font-size: 0.875rem; color: var(--muted-foreground) }
.new { flex: none; padding: 0.05rem 0.55rem; border-radius: 1rem; background: var(--primary); color: var(--primary-foreground); font-size: 0.8125rem; font-weight: 600 }
.to-read { flex: none; font-size: 0.8125rem; font-weight: 600; color: var(--primary-text) }

.home { display: grid; align-content: safe center; justify-items: start; gap: 1.75rem; overflow-y: auto; padding: 2rem max(1.25rem, (100% - 36rem) / 2); background: var(--paper) }
.home .stats { width: 100% }
.guide { display: grid; gap: 1.25rem; margin: 0; padding: 0; list-style: none }
.guide li { display: flex; gap: 0.9rem }
.guide svg { flex: none; overflow: visible; box-sizing: content-box; width: 1.25rem; height: 1.25rem; padding: 0.6rem; border-radius: 50%; background: light-dark(#d5eeea, #12403d); color: var(--primary-text) }
.guide h2 { font-size: 1.05rem }
.guide p { margin: 0.15rem 0 0; color: var(--muted-foreground) }

/* A conversation or a private thread. Its log keeps a third of the window, and if the rest doesn't then fit, it all scrolls. */
.room { --name-lines: 2; display: flex; flex-direction: column; height: calc(100dvh - var(--look-bars)); min-width: 0; padding: 0; gap: 0; overflow: hidden auto; overflow-wrap: anywhere }
.room > * { flex: none }
.room > header { display: flex; align-items: center; gap: 0.75rem; padding: 0.7rem 1.25rem; border-bottom: 1px solid var(--border) }
.room .back, .button.private .short { display: none }
.room hgroup { flex: 1; min-width: 0; gap: 0 }
.room h1 { font-size: 1.2rem; line-height: 1.3 }
.room hgroup svg { flex: none }
.room hgroup p { display: flex; align-items: center; gap: 0.35rem; margin: 0; font-size: 0.875rem; color: var(--muted-foreground) }
.room .active { padding-inline-start: 1.35rem }
.room > footer { display: grid; grid-template-columns: minmax(0, 1fr); gap: 0.6rem; padding: 0.75rem 1.25rem; border-top: 1px solid var(--border) }

/* Long names are shortened, so that they can't crowd out the messages or a button. */
.room h1, .chaperone span { display: -webkit-box; -webkit-box-orient: vertical; -webkit-line-clamp: var(--name-lines); overflow: hidden }
.button.private { max-width: 40% }
.button.private .long, .composer textarea::placeholder { overflow: hidden; text-overflow: ellipsis; white-space: nowrap }

.pace-row { display: flex; flex-wrap: wrap; align-items: center; gap: 0 0.75rem; padding-inline: 1.25rem; border-bottom: 1px solid var(--border) }
.pace .end { margin-inline-start: auto }
.pace { display: flex; flex: auto; flex-wrap: wrap; align-items: center; gap: 0.15rem 0.75rem; padding-block: 0.45rem; font-size: 0.875rem; color: var(--muted-foreground) }
.flag { margin: 0; margin-inline-start: auto; padding-block: 0.25rem }
.meter { --fill: var(--primary-text); display: inline-flex; flex: none; align-items: center; gap: 0.45rem; font-size: 0.8125rem; font-weight: 600; color: var(--fill); white-space: nowrap }
.meter.nearly { --fill: light-dark(#9a5b00, #f0b350) }
.meter.paused { --fill: light-dark(#b3261e, #ff9a90) }
.dots { display: inline-flex; gap: 3px }
.dots i { width: 0.6rem; height: 0.6rem; border: 1.5px solid var(--fill); border-radius: 50%; opacity: 0.4 }
.dots i.filled { background: var(--fill); opacity: 1 }
.rooms .badge { font-size: 0.8125rem }
.pause { font-size: 0.9rem }

.log { flex: 1; min-height: 34dvh; overflow-y: auto; background: var(--paper); outline-offset: -2px }
.log ol { display: flex; flex-direction: column; gap: 0.5rem; max-width: 52rem; margin: 0 auto; padding: 1rem 1.25rem; list-style: none }
.log li { margin: 0 }
.day, .more { align-self: center; padding-block: 0.4rem; font-size: 0.8125rem; color: var(--muted-foreground) }
.announcement { align-self: center; padding: 0.3rem 0.9rem; border-radius: 1rem; background: var(--muted); font-size: 0.875rem; text-align: center }
.message { display: flex; flex-direction: column; align-items: start; gap: 0.3rem }
.message.mine { align-items: end }
.bubble { max-width: min(34rem, 88%); padding: 0.5rem 0.85rem 0.35rem; border-radius: 1rem 1rem 1rem 0.25rem; background: light-dark(#fff, #292623); box-shadow: 0 1px 1px #0002 }
.from-student .bubble { background: light-dark(#e3eefb, #1d3147) }
.mine .bubble { border-radius: 1rem 1rem 0.25rem 1rem; background: light-dark(#d5eeea, #12403d) }
.from-chaperone .bubble { background: light-dark(#fdf0cf, #41341a) }
.bubble p { margin: 0 }
.bubble .author { font-size: 0.8125rem; color: var(--muted-foreground) }
.bubble .author b { color: var(--foreground) }
.bubble .text { white-space: pre-wrap; overflow-wrap: anywhere }
.bubble time { display: block; text-align: end; font-size: 0.75rem; color: var(--muted-foreground) }
.review.ghost { color: var(--primary-text) }

.place { display: flex; text-align: center; align-items: center; justify-content: center; gap: 0.4rem; padding-block: 0.5rem; font-size: 0.8125rem; font-weight: 600; color: var(--primary-text); scroll-margin-top: min(5rem, 10dvh) }
.place::before, .place::after { content: ""; flex: 1; border-top: 2px solid; opacity: 0.45 }
.place svg { flex: none }
.place time { flex: none; font-weight: 400; color: var(--muted-foreground) }
.place.unstarted { color: var(--muted-foreground) }

.composer { display: flex; flex-flow: row wrap; align-items: end; gap: 0.5rem; max-width: none }
.composer > .entry { flex: 1; min-width: 0 }
.composer > .draft { flex: 0 0 100%; font-size: 0.875rem; color: var(--muted-foreground) }
.composer > .draft > * { margin: 0 0.5rem 0.25rem 0 }
.composer textarea { display: block; width: 100%; min-height: 2.5rem; max-height: min(9rem, 22dvh); resize: none }
.composer > button { min-height: 2.5rem }

/* A concern. */
.concern { max-width: 48rem; margin-inline: auto; overflow-wrap: anywhere }
.concern button { max-width: 100%; white-space: normal }
.seats { display: flex; flex-wrap: wrap; gap: 0.5rem 2.5rem }
.seats dt { font-size: 0.8125rem; color: var(--muted-foreground) }
.seats dd { margin: 0; font-weight: 600 }
.notes { display: grid; gap: 0.75rem; padding: 0; list-style: none }
.note { display: grid; gap: 0.5rem; margin: 0 }
.note blockquote { margin: 0; padding: 0.5rem 0.85rem; border-radius: 0 var(--radius) var(--radius) 0; background: var(--paper); color: inherit; font-style: normal }
.byline { margin: 0; font-size: 0.875rem }
.byline time { color: var(--muted-foreground) }
.concern .text { margin: 0; white-space: pre-wrap; overflow-wrap: anywhere }
.note-form, .note-form textarea { max-width: none }
.note-form textarea, .closing textarea { min-height: 6rem }
.picker { display: grid; grid-auto-rows: max-content; gap: 0.25rem; max-height: 20rem; overflow-y: auto; padding: 0.5rem; border-radius: var(--radius); background: var(--paper) }
.picker label { align-items: start; padding: 0.3rem; font-weight: 400 }
.picker label > span { display: grid; min-width: 0 }
.concern > .row { --gap: 0.25rem 1.5rem }

/* Whatever is private. */
.private { --violet: light-dark(#6b3fb5, #cdb4ff); --tint: light-dark(#ebe1fb, #3a2a5c); --paper: light-dark(#f6f1fd, #1a1523) }
.lock { display: grid; flex: none; place-items: center; width: 2.125rem; height: 2.125rem; border-radius: 50%; background: var(--tint); color: var(--violet) }
.button.private { flex: none; background: var(--tint); color: var(--violet) }
.room.private hgroup p { color: var(--violet) }
.private .mine .bubble, .rooms .private a[aria-current] { background: var(--tint) }
.private .composer > button, .private .new { background: var(--violet); color: light-dark(#fff, #1a1523) }
.unshown { display: flex; align-items: center; gap: 0.5rem; margin: 0; padding: 0.3rem 1.25rem; background: var(--tint); font-size: 0.875rem; font-weight: 600; color: var(--violet) }
.unshown span { flex: 1 }
.unshown svg { flex: none }
.reassurance p { margin: 0 }
.reassurance { display: grid; align-self: center; gap: 0.4rem; max-width: 30rem; padding: 0.75rem 1rem; border: 1px solid var(--tint); border-radius: var(--radius); font-size: 0.875rem; text-align: center; color: var(--violet) }

@media (max-width: 64rem) {
  .button.private { min-height: 2.5rem; font-size: 0.75rem; line-height: 1.15; text-align: start }
  .button.private .long { display: none }
  .button.private .short { display: inline }
  .room h1 { font-size: 1.05rem }
  .shell > header:has(nav) .account-button .wide-only { display: none }
}

@media (max-width: 48rem) {
  .inbox { grid-template: auto 1fr / minmax(0, 1fr); height: auto; min-height: calc(100dvh - var(--look-bars)) }
  .rooms { border: 0 }
  .home { align-content: start }
  .pace .end { margin-inline-start: 0 }
}

/* A phone, held either way, shows a conversation over the whole screen. */
@media (max-width: 48rem), (max-height: 30rem) {
  .inbox:not(.at-home) > .rooms, .shell:has(.room) > header { display: none }
  .room { position: fixed; inset: 0; height: 100dvh }
  .room .back { display: inline-flex }
  .room > header, .room > footer, .pace-row, .unshown, .log ol { padding-inline: 0.75rem }
  .room > header { gap: 0.5rem }
}

@media (max-height: 39rem) {
  .room { --name-lines: 1 }
  .room > header, .room > footer, .room .alert { padding-block: 0.3rem }
  .room > footer { gap: 0.3rem }
}
