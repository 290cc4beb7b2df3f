# Sambamba

Sambamba is a web app in which a scholarship fund's students, who are schoolgirls in Tanzania, write to adult mentors while someone from the fund reads along. The name is Kiswahili for "side by side".

Each conversation has a student, a mentor and a chaperone from the fund's staff. The chaperone *reviews* it, which means that she reads it and marks how far she has got. Once six of the mentor's messages are unreviewed, or one has waited a week, the mentor is *paused* until she catches up. The student can always write, and has a private thread with her chaperone that the mentor gets no sign of.

A coordinator invites people, pairs them, and sees who is keeping up. A chaperone who is worried can raise a *concern* with the coordinators, and put the mentor *on hold*, which shuts them out until a coordinator closes the concern. NOTES.md has the rules.

## Trying it
This example pauses a mentor, and then lets them write again. It needs one browser, and sends no mail. Start the server from this folder, and wait until it prints `ready 8080`:

    ADMIN_EMAIL=you@example.com ADMIN_PASSWORD='a long password' stet run

1. Open http://127.0.0.1:8080, and sign in with that address and password. You're the fund's coordinator.
2. Under **People**, press **Invite someone** for each of three people: Asha (asha@example.com) as a student, Mary (mary@example.com) as a mentor, and Grace (grace@example.com) as a chaperone. The server prints each invitation in your terminal, with a link.
3. Under **Pairs**, press **New pair**, choose Asha, Mary and Grace, and press **Pair them**.
4. Open Mary's link, type a password such as `another long password`, and press **Set password**. Press **Sign in with it**, and sign in as mary@example.com.
5. Choose Asha from the list, and send her six messages. Mary is now paused. The Send button is off, and the page says "Six of your messages are waiting to be reviewed. You can send again when Grace catches up."
6. Open Grace's link, and join and sign in as Mary did. Her list says "Paused: six waiting". Press **Read Asha and Mary**, and then **Mark 6 reviewed, up to here**.
7. Sign out from the menu at the top right, sign in as Mary again, and choose Asha. The page says "Grace has reviewed up to here" and "0 of 6", and Mary can send a seventh message.

Stop the server with Ctrl-C. It saves everything in data/, so delete that folder before you try the example again. If you start it the first time without those two settings, nobody can sign in.

## Before students use it
- **The fund should confirm that 116 is the number to give** a student who is in danger. Her private thread gives it, as Tanzania's free child helpline.
- **Someone has to watch the coordinators' mail.** A hold stops all of a mentor's conversations until a coordinator closes the concern, and a concern without one stops nothing.
- Every student needs an email address, for her invitation, and has to read English. There's no Kiswahili yet.
- Past 2,000 messages of a kind in a day, an account is slowed to one a minute. A script with a student's password competes with her for those turns, and adds to the store (up to 55 MB of text a day), until the password is changed or the account is disabled.

## Limits
- A private thread that's left open marks what arrives in view as seen, even if nobody is there.
- A student's messages in an ended conversation bring no mail.
- Nobody else is told of a private message that a disabled chaperone leaves unread.
- A student isn't told that her mentor is disabled.
- Staff aren't told of a mail that the relay refuses.
- A second invitation to an address whose first is still pending adds nobody. It only sends the first person a new link.
- Times such as "Active 2 hours ago" go by the device's clock.
- Names that differ only by lookalike letters, such as a Latin and a Cyrillic "a", aren't namesakes, so no address is shown beside them.
- A search doesn't overlook doubled spaces or zero-width characters in a name. If "Neema Juma" doesn't find her, try "Neema".
- A conversation's draft stays on the device for up to six months, unless its writer signs out.
- Private words that a browser saved under an earlier version aren't erased. If a shared computer was used then, clear its browser's profile once.

## What's proved, and what's only tested
What's *proved* holds for every input, and `stet prove` checks it. What's *only tested* has held in the cases that the tests try. These gaps apply to every proof below:
- **The proofs are about the server, and the page is only tested.** Tests check what it shows, what its buttons send, that the messages get a third of a small screen, and that a draft comes back. They also check that it leaves no private message, note or outcome on the device. For that, test/profile.mjs searches the files of desktop Chromium, and of no other browser.
- **They take some things on trust.** They assume that the store, its random ids and the clock work, and that the server library knows who is calling.
- **They start once a caller is signed in and has sent something valid,** such as a message of up to 2,000 characters. They don't cover a call that panics, or that a full disk or memory stops.
- **"Only a coordinator" rests on her account's rank.** Only tests show that nobody else has that rank.
- **"No sign" is about what a reply says.** Live updates are only tested. How long a reply takes is neither proved nor tested.

### Writing
**The mentor's limits**
- Proved: A mentor's message is accepted exactly when fewer than six of theirs in that conversation are unreviewed, and none of those is a week old. The only other reasons to refuse it are an ended pairing, a hold, or the slowing below. Nothing else can save a message past either limit.
- Only tested: Messages that are sent at once take turns, and one that's sent twice is saved once.

**Pairing again gives no fresh six**
- Proved: Two people can't be paired while any of the mentor's earlier messages to that student is unreviewed. That check refuses no other pairing. A pair that was made before this rule goes on, and the proof doesn't cover it.
- Only tested: The refusal names the chaperone, and the same two have only one conversation going.

**A student can always write**
- Proved: Her message, in her conversation or privately to its chaperone, is saved as she wrote it, unless she's slowed as below.
- Only tested: Sending still works when a thousand of her messages are unread, and with the longest message. The page sends a slowed message by itself, once.

**A flood of messages is slowed**
- Proved: Past 2,000 messages in a day, a person has to leave a minute after their last. Private messages are counted apart, and a coordinator's announcements are never slowed.
- Only tested: After one account's flood, everyone else can go on, even on a server with 128 MB. Marking messages as read 100,000 times doesn't shut an account out. test/flood.mjs tries both. Several floods can still fill the server.

**Nobody forges or erases anything**
- Proved: Only a conversation's or a private thread's own people write in it, each as themselves, apart from a coordinator's announcements. Nobody can mark a private message as seen by the other person. No message is edited or deleted, and no role changes. Only a coordinator changes people and pairs, and everyone in a pair has the right role.
- Only tested: Each message is shown with its writer's name.

### Keeping up
**A review covers what was on the screen**
- Proved: Each message has a random receipt. Opening a conversation gives that only to the chaperone, along with the message's whole text. A review marks exactly the unreviewed messages whose receipts she sends back, and is never undone. It's refused only if it's someone else's, or would skip a message.
- Only tested: No other reply has a receipt. A button sends just the receipts of the messages above it, and her page holds still as messages arrive.

No program can tell whether a chaperone has really read a message. Here her log opens where she left off, and each message's button is below it, so she has to scroll past whatever she marks.

**When the chaperone was last active**
- Proved: A conversation comes with the last time that its present chaperone wrote or reviewed in any conversation, or with none if she never has. Nobody else can move her time, and nor can a private message or a concern. Her work in one conversation changes no message in another, so it ends no pause there.
- Only tested: Her announcements as a coordinator don't count, and the time survives a restart. The student's header and the mentor's both show just that time.

**Closest to stopping first**
- Proved: A chaperone's list has all of her conversations and no others, and a coordinator's has every pair. Those on hold come first. Otherwise they go by how near they are to a limit, even if they've ended. In a chaperone's list, one that's paused or on hold is never below one that's neither.
- Only tested: Of two that are equally near, the one that has been unread for longer comes first. The counts and deadlines beside each are right.

**The morning mail**
- Proved: A chaperone is due a morning mail exactly when a student's private message to her is unread, or a conversation of hers is behind, even an ended one. Behind means that four or more of the mentor's messages are unreviewed, or that one has 56 hours or less of its week left. A coordinator who can sign in is also due one while any concern is open.
- Only tested: The mail is then sent just once, at 07:00 in Tanzania or when the relay is back, and never to a disabled account. Its words and figures are right, and so is the check of who can sign in. A new private message also brings a mail of its own.

**"Seen" only of what was shown**
- Only tested: A private message stays unread until all of it, and every earlier one, has been in view. None of this is proved, since the server takes the reader's page at its word. src/seen.tests compares that page with a model of the pixels that were shown, over random threads, scrolls and replies. The page can't tell that a menu or another window covers a message.

### Privacy
**Who reads what**
- Proved: Only a conversation's three people can open it, and its mentor can't once it has ended, or while on hold. A student and her chaperone can open their private thread, and opening a thread never shows anyone else's messages.
- Only tested: The pages of a conversation leave no message out, and the previews in a list are from one's own conversations. A coordinator sees no other messages but those attached to a concern, and only she sees anyone else's email address.

**A mentor gets no sign of private messages**
- Proved: Writing or reading in a private thread changes nothing in any conversation, pair, person or concern. A mentor gets the same replies and refusals whatever private messages exist. That covers their conversations, list and account, sending, marking as read, and any try at a private thread or a concern. The same holds for a coordinator's lists of pairs and of people to pair, and for opening a concern.
- Only tested: Signing in gives no sign of a private message either, and nor do a coordinator's other calls.

The compiler also checks that only the calls in src/private_messages.stet can get a private thread, and that otherwise only the mail jobs can ask whether a chaperone has one unread. It checks too that only `reviews.mark` calls the function that reviews a message. These checks don't look inside src/state.stet and its parts, so read any function that's added there.

### Concerns
**Raising and closing a concern**
- Proved: A concern is accepted exactly when it's from the conversation's chaperone, none is open there, and what's attached is from that conversation. If she asks for a hold, the mentor is then on hold, and nobody else is affected. An open concern takes up to 100 notes, and she can always ask for its hold. Only a coordinator closes one, and not if it has gained a note or a hold since the version that she's closing. None is reopened, edited or deleted, and none changes a message, a review or a pair.
- Only tested: If the mentor is already on hold, a second concern gets a hold of its own, so closing the first doesn't free them. A coordinator can close a concern that hasn't changed, and if two do so at once, just one outcome is saved. The list of concerns is in the right order, and the coordinators get their mail. The largest concern works on a server with 128 MB, which test/flood.mjs tries.

**A mentor on hold**
- Proved: A mentor is on hold exactly while an open concern about them has a hold. Their list is then empty, they can't open or write in any conversation, and they can't be paired. Only a coordinator ends a hold, and a closing ends it exactly when the server told her that it would.
- Only tested: The mentor can't tell which conversation caused the hold, or what has happened since. A message that's sent just as the hold is turned on is never saved after it.

**Who sees a concern**
- Proved: Only the coordinators and the conversation's chaperone can open one, and it shows no message that wasn't attached. Anyone else is refused in the same way whether or not there is one. Opening a conversation, sending and marking as read give no sign of a concern, apart from a hold.
- Only tested: Every attached message is shown. The lists, the account and the private threads give no sign of a concern either.

Beside the proofs, src/main.tests compares the whole server with a plain model, over random runs of messages, reviews, handovers, endings, new pairings, concerns, holds, closings, waits and crashes.

## Working on it
`stet test` runs the tests, which need Node 22.15 or later and Chromium, and `stet prove` proves the claims. `stet run --watch` serves the page at http://127.0.0.1:8081, and takes each edit while it's open. The links that it prints still say 8080, so change that to 8081.

The server is in src/:
- state.stet has the saved data, rules.stet its rules, and pace.stet the mentor's two limits. turns.stet slows a flood. concern_records.stet has what's saved of a concern, and says who is on hold.
- access.stet says who may do what. The private tables can only be reached through private_threads.stet, and secrecy.stet has the proofs about them, and about who can tell of a concern.
- reminders.stet sends the morning mail and the two alerts.
- Most of the other files export what the screens call. The claims about a call are at the top of its export.
- A chaperone's last activity isn't saved, but comes from an index of the messages, in `State.last_active`.
- The .tests files play each feature as several people, through the real page and server. helpers.tests has what they share, and says who is who.

The page is in site/src/, where each screen has a file:
- status.stet says how a pair stands, pace_views.stet words that, and pair_badges.stet adds what the table of pairs says of a chaperone. namesakes.stet tells two people with one name apart.
- composers.stet has the two forms for writing a message. outbox.stet sends it, and keeps one that's slowed until its turn.
- seen.stet marks a private message as read, by the tally in shown.stet and the pixels that log_geometry.stet measures. private_log.stet says where a thread opens and when it moves, and private_entries.stet draws it.
- The page uses Stet's look, data table, dialogs, menus, toasts, combobox and drafts. It leaves extra/panes, since the list needs no resizing and a phone shows one side at a time. It leaves tabs too, since a private thread is safer on a screen of its own than one tab away from the mentor.

## Putting it online
For a hosting service, run `stet release --verify --target x86_64-linux-gnu` and then `stet deploy docker`, which adds a Dockerfile and out/backup. Ship everything in out/, and give it these settings. `stet doc DEPLOY BACKUPS` has the rest.
- HOST=0.0.0.0 serves other machines, and PORT is 8080 by default. HOSTS lists the names that people call it by, separated by commas, such as notes.example.com or a router's nas.lan or nas.fritz.box. The server refuses any other, apart from an address or a local name such as localhost.
- STET_BEHIND_PROXY=https says that a proxy in front of it handles TLS. With no proxy, as on a local network, set it to `none`. Passwords and cookies then travel unencrypted.
- DATA is the folder that it saves in, which has to be on a disk that lasts. After the first start, set DATA_THERE=1, so that it won't start empty if that disk is missing. Back it up with `out/backup --from FOLDER --to NEW_FOLDER`, and never with cp.
- STET_MEMORY limits its memory, which is otherwise the machine's. Every message is held there and none is ever deleted, so once it's three quarters full nobody can write until you raise it.
- ADMIN_EMAIL and ADMIN_PASSWORD add a coordinator. Use an address that's yours, since its mail can reset the password. If no coordinator can sign in, a new address adds another.
- SMTP is the mail relay's HOST:PORT, and SMTP_LOGIN is user:password@HOST if it needs a login. MAIL_FROM is the sender's address, and SITE_URL is where a mail's links lead.

Messages aren't encrypted on the disk, so whoever runs the server or holds a backup can read them all, private ones and concerns included. The server's log has no message's text, but it does say which account wrote privately or raised a concern and when, and who was mailed, so keep it from mentors and coordinators. Any coordinator can disable another.
