# Sambamba

A mentoring message service for a scholarship fund in Tanzania. *Sambamba* is Kiswahili for "side by side".

Each student has a mentor, and each conversation has a chaperone from the fund's staff, who marks how far she has read. Once six of the mentor's messages are unreviewed, or one has waited a week, the mentor has to wait for her. The student and the mentor see when she was last active. A student can always write, and has a private thread with her chaperone that the mentor gets no sign of. A coordinator invites people, pairs them, and sees who is keeping up. A chaperone can raise a concern with the coordinators, and put the mentor on hold until one of them closes it. NOTES.md has the rules.

## Starting it
    ADMIN_EMAIL=you@example.com ADMIN_PASSWORD='a long password' stet run --watch

Open http://127.0.0.1:8081 and sign in as that coordinator. Under **People**, invite a student, a mentor and a chaperone. `stet run` prints each invitation's link in place of mailing it, so open each in a browser profile of its own. Then pair them under **Pairs**. With no settings the server still starts, but nobody can sign in.

`stet test` runs the tests, which need Node 22.15 or later and Chromium. `stet prove` proves the claims.

## Before students use it
- **The fund should confirm that 116 is the number to give** a student who is in danger. Her private thread gives it, as Tanzania's free child helpline.
- **Someone has to watch the coordinators' mail.** A hold stops all of a mentor's conversations until a coordinator closes the concern, and a concern without one stops nothing.
- Every student needs an email address, for her invitation, and has to read English. There's no Kiswahili yet.
- Past 2,000 messages of a kind in a day, an account is slowed to one a minute. A script with a student's password competes with her for those turns, and adds to the store (up to 55 MB of text a day), until the password is changed or the account is disabled.

## Limits
- A private thread that's left open marks what arrives in view as seen, even if nobody is there.
- A student's messages in an ended conversation bring no mail.
- Nobody else is told of a private message that a disabled chaperone leaves unread.
- A student isn't told that her mentor is disabled.
- Staff aren't told of a mail that the relay refuses.
- A second invitation to an address whose first is still pending adds nobody. It only sends the first person a new link.
- Times such as "Active 2 hours ago" go by the device's clock.
- Names that differ only by lookalike letters, such as a Latin and a Cyrillic "a", aren't namesakes, so no address is shown beside them.
- A search doesn't overlook doubled spaces or zero-width characters in a name. If "Neema Juma" doesn't find her, try "Neema".
- A conversation's draft stays on the device for up to six months, unless its writer signs out.
- Private words that a browser saved under an earlier version aren't erased. If a shared computer was used then, clear its browser's profile once.

## What's proved, and what's only tested
These gaps apply to every rule below:
- **The proofs are about the server.** The page is only tested: what it shows, what its buttons send, that the messages get a third of a small screen, and that a draft comes back. So is that it leaves no private message, note or outcome on the device, for which test/profile.mjs searches the files of desktop Chromium, and of no other browser.
- **They take some things on trust:** the store, its random ids, the clock, and that the server library knows who is calling.
- **They start once a caller is signed in and has sent something valid,** such as a message of up to 2,000 characters. They don't cover a call that panics, or that a full disk or memory stops.
- **"Only a coordinator" rests on her account's rank.** That nobody else has that rank is only tested.
- **"No sign" is about what a reply says.** Live updates are only tested. How long a reply takes is neither proved nor tested.

### Writing
**The mentor's limits**
- Proved: a mentor's message is accepted exactly when fewer than six of theirs in that conversation are unreviewed, and none of those is a week old. The only other reasons to refuse it are an ended pairing, a hold, or the slowing below. Nothing else can save a message past either limit.
- Only tested: that messages sent at once take turns, and that one sent twice is saved once.

**Pairing again gives no fresh six**
- Proved: two people can't be paired while any of the mentor's earlier messages to that student is unreviewed. That check refuses no other pairing. Pairs made before this rule aren't covered.
- Only tested: that the refusal names the chaperone, and that the same two have only one conversation going.

**A student can always write**
- Proved: her message, in her conversation or privately to its chaperone, is saved as she wrote it, unless she's slowed as below.
- Only tested: that it doesn't panic with a thousand messages unread, or with the longest message. That the page sends a slowed message by itself, once.

**A flood of messages is slowed**
- Proved: past 2,000 messages in a day, a person has to leave a minute after their last. Private messages are counted apart, and a coordinator's announcements are never slowed.
- Only tested: that everyone else can go on after one account's flood, on a server with 128 MB, and that marking messages as read 100,000 times doesn't shut an account out (test/flood.mjs). Several floods can still fill the server.

**Nobody forges or erases anything**
- Proved: only a conversation's or a private thread's own people write in it, each as themselves, apart from a coordinator's announcements. Nobody can mark a private message as seen by the other person. No message is edited or deleted, and no role changes. Only a coordinator changes people and pairs, and everyone in a pair has the right role.
- Only tested: that a message is shown with its writer's name.

### Keeping up
**A review covers what was on the screen**
- Proved: each message has a random receipt. Opening a conversation gives that only to the chaperone, along with the message's whole text. A review marks exactly the unreviewed messages whose receipts she sends back, and is never undone. It's refused only if it's someone else's, or would skip a message.
- Only tested: that no other reply has a receipt, that a button sends just the receipts of the messages above it, and that her page holds still as messages arrive.

No program can tell whether a chaperone has really read a message. Here her log opens where she left off, and each message's button is below it, so she has to scroll past whatever she marks.

**When the chaperone was last active**
- Proved: a conversation comes with the last time that its present chaperone wrote or reviewed in any conversation, or with none if she never has. Nobody else can move her time, and nor can a private message or a concern. Her work in one conversation changes no message in another, so it ends no pause there.
- Only tested: that her announcements as a coordinator don't count, and that the time survives a restart. That the student's header and the mentor's both show just that time.

**Closest to stopping first**
- Proved: a chaperone's list has all of her conversations and no others, and a coordinator's has every pair. Those on hold come first. Otherwise they go by how near they are to a limit, even if they've ended. In a chaperone's list, one that's paused or on hold is never below one that's neither.
- Only tested: the order of ties, and the counts and deadlines beside each.

**The morning mail**
- Proved: the rule for who is due one. A chaperone is due one exactly when a student's private message to her is unread, or a conversation of hers is behind, even an ended one. Behind means that four or more of the mentor's messages are unreviewed, or that one has 56 hours or less of its week left. A coordinator who can sign in is also due one while any concern is open.
- Only tested: that the mail is then sent, just once, at 07:00 or when the relay is back, and not to a disabled account. Its words and figures, and finding who can sign in. The separate mail about a new private message.

**"Seen" only of what was shown**
- Only tested: that a private message stays unread until all of it, and every earlier one, has been in view. The server takes the reader's page at its word. src/seen.tests compares that page with a model of the pixels that were shown, over random threads, scrolls and replies. The page can't tell that a menu or another window covers a message.

### Privacy
**Who reads what**
- Proved: only a conversation's three people can open it, and its mentor can't once it has ended, or while on hold. A student and her chaperone can open their private thread, and opening a thread never shows anyone else's messages.
- Only tested: that the pages of messages leave none out, and that the previews in a list are from one's own conversations. That a coordinator sees no other messages but those attached to a concern, and that only she sees anyone else's email address.

**A mentor gets no sign of private messages**
- Proved: writing or reading in a private thread changes nothing in any conversation, pair, person or concern. A mentor gets the same replies and refusals whatever private messages exist. That covers their conversations, list and account, sending, marking as read, and any try at a private thread or a concern. The same holds for a coordinator's lists of pairs and of people to pair, and for opening a concern.
- Only tested: signing in, and a coordinator's other calls.

The compiler also checks that only the calls in src/private_messages.stet can get a private thread, and that otherwise only the mail jobs can ask whether a chaperone has one unread. It checks too that only `reviews.mark` calls the function that reviews a message. These checks don't look inside src/state.stet and its parts, so read any function that's added there.

### Concerns
**Raising and closing a concern**
- Proved: a concern is accepted exactly when it's from the conversation's chaperone, none is open there, and what's attached is from that conversation. If she asks for a hold, the mentor is then on hold, and nobody else is affected. An open concern takes up to 100 notes, and she can always ask for its hold. Only a coordinator closes one, and not if it has gained a note or a hold since the version that she's closing. None is reopened, edited or deleted, and none changes a message, a review or a pair.
- Only tested: that a second concern gets a hold of its own when the mentor is already on hold, so that closing the first doesn't free them. That a closing does go through, and that of two at once just one is saved. The list's order, the mail to the coordinators, and the largest concern on a server with 128 MB (test/flood.mjs).

**A mentor on hold**
- Proved: a mentor is on hold exactly while an open concern about them has a hold. Their list is then empty, they can't open or write in any conversation, and they can't be paired. Only a coordinator ends a hold, and a closing ends it exactly when the server told her that it would.
- Only tested: that the mentor can't tell which conversation caused it, or what has happened since. That a message sent just as the hold is turned on is never saved after it.

**Who sees a concern**
- Proved: only the coordinators and the conversation's chaperone can open one, and it shows no message that wasn't attached. Anyone else is refused in the same way whether or not there is one. Opening a conversation, sending and marking as read give no sign of a concern, apart from a hold.
- Only tested: that every attached message is shown, and that the lists, the account and the private threads give no sign of a concern either.

Beside the proofs, src/main.tests compares the whole server with a plain model, over random runs of messages, reviews, handovers, endings, new pairings, concerns, holds, closings, waits and crashes.

## Reading the code
- src/state.stet has the saved data, src/rules.stet its rules, and src/pace.stet the two limits. src/concern_records.stet has what's saved of a concern, and says who is on hold.
- src/access.stet says who may do what. The private tables can only be reached through src/private_threads.stet, and src/secrecy.stet has the proofs about them, and about who can tell of a concern. The claims about a call are at the top of its export.
- The other files in src/ export what the screens in site/src/ call, and send the mail. Their .tests files play each feature as several people, through the real page and server.
- A chaperone's last activity isn't saved, but comes from an index of the messages, in `State.last_active`.
- site/src/seen.stet marks a private message as read, by the tally in shown.stet and the pixels that log_geometry.stet measures. private_log.stet says where the log opens and when it moves, and private_entries.stet draws it.
- site/src/outbox.stet sends each message, and keeps one that's slowed until its turn.
- The page uses Stet's look, data table, dialogs, menus, toasts, combobox and drafts. It leaves extra/panes, since the list needs no resizing and a phone shows one side at a time. It leaves tabs too, since a private thread is safer on a screen of its own than one tab away from the mentor.

## Putting it online
For a hosting service, run `stet release --verify --target x86_64-linux-gnu` and then `stet deploy docker`, which adds a Dockerfile and out/backup. Ship everything in out/, and give it these settings. `stet doc DEPLOY BACKUPS` has the rest.
- HOST=0.0.0.0 serves other machines, and PORT is 8080 by default. HOSTS lists the names that people call it by, separated by commas, such as notes.example.com or a router's nas.lan or nas.fritz.box. The server refuses any other, apart from an address or a local name such as localhost.
- STET_BEHIND_PROXY=https says that a proxy in front of it handles TLS. With no proxy, as on a local network, set it to `none`. Passwords and cookies then travel unencrypted.
- DATA is the folder that it saves in, which has to be on a disk that lasts. After the first start, set DATA_THERE=1, so that it won't start empty if that disk is missing. Back it up with `out/backup --from FOLDER --to NEW_FOLDER`, and never with cp.
- STET_MEMORY limits its memory, which is otherwise the machine's. Every message is held there and none is ever deleted, so once it's three quarters full nobody can write until you raise it.
- ADMIN_EMAIL and ADMIN_PASSWORD add a coordinator. Use an address that's yours, since its mail can reset the password. If no coordinator can sign in, a new address adds another.
- SMTP is the mail relay's HOST:PORT, and SMTP_LOGIN is user:password@HOST if it needs a login. MAIL_FROM is the sender's address, and SITE_URL is where a mail's links lead.

Messages aren't encrypted on the disk, so whoever runs the server or holds a backup can read them all, private ones and concerns included. The server's log has no message's text, but it does say which account wrote privately or raised a concern and when, and who was mailed, so keep it from mentors and coordinators. Any coordinator can disable another.
