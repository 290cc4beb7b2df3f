# Sambamba

A mentoring message service for a scholarship fund in Tanzania. *Sambamba* is Kiswahili for "side by side".

Each student has a mentor, and each conversation has a chaperone from the fund's staff, who marks how far she has read. Once six of the mentor's messages are unreviewed, or one has waited a week, the mentor has to wait for her. The student and the mentor see when she was last active. A student can always write, and has a private thread with her chaperone that the mentor gets no sign of. A coordinator invites people, pairs them, and sees who is keeping up. A chaperone can raise a concern with the coordinators, and put the mentor on hold until one of them closes it. NOTES.md has the rules.

## Starting it
    ADMIN_EMAIL=you@example.com ADMIN_PASSWORD='a long password' stet run --watch

Open http://127.0.0.1:8081 and sign in as that coordinator. Under **People**, invite a student, a mentor and a chaperone. `stet run` prints each invitation's link in place of mailing it, so open each in a browser profile of its own. Then pair them under **Pairs**. With no settings the server still starts, but nobody can sign in.

`stet test` runs the tests, which need Node 22.15 or later and Chromium. `stet prove` proves the claims.

## Before students use it
- **The fund should confirm that 116 is the number to give** a student who is in danger. Her private thread gives it, as Tanzania's free child helpline.
- **Someone has to watch the coordinators' mail.** A hold stops all of a mentor's conversations until a coordinator closes the concern, and a concern without one stops nothing.
- Every student needs an email address, for her invitation, and has to read English. There's no Kiswahili yet.
- Past 2,000 messages of a kind in a day, an account is slowed to one a minute. A script with a student's password competes with her for those turns, and adds to the store (up to 55 MB of text a day), until the password is changed or the account is disabled.

## What's proved, and what's only tested
The proofs are about the server. They take on trust the store's own code, its random ids, and that the server library knows who is calling. A proof about a call starts once the caller is signed in and what they sent fits its type, as a message of up to 2,000 characters does. It covers the calls that return or are refused, and not one that panics, or that a full disk or memory stops. Nothing about the page is proved.

| Rule | Proved | Only tested |
|-|-|-|
| The mentor's limits | A mentor's message is accepted exactly when the pairing is going, they aren't on hold, fewer than six of their own in it are unreviewed, none of those is a week old, and they aren't being slowed as below. No other change can save one past either limit | That messages sent at once take turns, and that one sent twice is saved once |
| Pairing again gives no fresh six | No change pairs two people while any of the mentor's earlier messages to that student is unreviewed, and the check for that refuses no other pairing | That the refusal names the chaperone, and that the same two have only one conversation going. Pairs from before this rule aren't covered |
| A student can always write | Her message, in her conversation or privately to its chaperone, is only refused if she has sent 2,000 of that kind today, and one of that kind in the last minute. Otherwise it's added as she wrote it. None of the rules about saved data can then reject it | That the call doesn't panic, which is tried with a thousand messages unread and with the longest message. That the page lets her send, and sends a slowed message by itself, once |
| One account can't fill the server at once | Past 2,000 messages in a day, nobody saves one within a minute of their last, apart from a coordinator's announcements. The same goes for private ones, which are counted apart | That everyone else can go on after such a flood, on a server with 128 MB, and that marking messages as read 100,000 times doesn't shut the account out (test/flood.mjs) |
| A review covers what was on the screen | A review marks exactly the unreviewed messages whose receipts it's given. It's refused just when it isn't the chaperone's, or would skip a message. It's never undone. A receipt is a new random id, and opening a conversation gives one only to the chaperone, beside its message's whole text | That no other reply has a receipt, that a button passes just those drawn above it, and that her page holds still as messages arrive |
| When the chaperone was last active | A conversation is sent with the latest time that its present chaperone wrote as a chaperone or reviewed a message, in any conversation, or with none if she never has. Nobody else's change moves that time, and no private message or concern does. Her writing or reviewing in one conversation changes no message in another, so it ends no pause there | That a coordinator's announcements aren't saved as a chaperone's messages. That a student's header also counts the chaperone's private messages to her, and no others. The header's words, that it fits a phone, and that it follows the time and survives a restart |
| A mentor gets no sign of private messages | Writing or reading in a private thread changes no other table of the app's. Whatever private messages exist, a mentor gets the same reply or refusal from their conversation, list and account queries, from sending and marking as read, and from every private call and every call about concerns that's open to them. So does a coordinator from her lists of pairs and candidates, and from opening a concern | Live updates, signing in, and a coordinator's other calls. Those and the rest are tried while a conversation is going, paused, handed over and ended. How long a reply takes is neither proved nor tested |
| Closest to stopping first | The lists that a chaperone and a coordinator are sent have all of their conversations and no others, those on hold first, and otherwise in order of the nearer limit, whether or not they've ended. A chaperone's never has one that's paused or on hold below one that's neither | The order of ties, and that the page keeps the order |
| The morning mail | A chaperone is due one just when a conversation of hers, ended or not, has four or more of the mentor's messages unreviewed, or one with 56 hours or less of its week left, or when a student's private message to her is unread. A coordinator who can sign in is also due one while any concern is open | Finding who can sign in. Its words and figures, and that she gets just one, at 07:00 or once the relay is back. The mail about a private message, and that it outlasts an outage, a refusal or a disabled account |
| Who reads what | Just a conversation's three people can open it, and its mentor only until it ends, and not while on hold. A student and her chaperone can open their thread, and whoever opens one is only shown messages from a thread of their own | That the pages of messages leave none out, that a coordinator's other calls show no message but those attached to a concern, and that only she sees anyone else's email address, as beside a namesake. The warnings about a chaperone who hasn't joined. That a private draft isn't stored on the phone |
| A mentor on hold | A mentor is on hold just while an open concern about them has a hold. They then can't open any of their conversations or send in one, and none is in their list. No change saves a message of theirs or pairs them. Only a coordinator's change ends a hold, and a closing ends it just when the dialog's data said that it would | That nothing else that they're sent changes, or shows which conversation caused it. That messages sent as it's turned on take turns with it. The notices, and the dialog's words |
| Raising and closing a concern | Raising is accepted exactly when it's from the conversation's chaperone, none is open there, and what's attached is in that conversation. It puts the mentor on hold if she asked, and nobody else. She can add up to 100 notes to an open one, and always turn on its hold. Only a coordinator closes one, and only with the number of notes and the hold that she was sent. None is reopened, edited or deleted, and no change to one touches a message, a review or a pair | That a closing does go through, that of two at once just one is saved, and that the page shows what she was sent. The list's order and search. The mail to the coordinators, and that it outlasts an outage. That an unsent note isn't stored on the device. The largest concern, on a server with 128 MB (test/flood.mjs) |
| Who sees a concern | Just the coordinators and the conversation's chaperone can open one, and its attached messages are only those that its notes name. Anyone else gets the same refusals from its calls whatever concerns exist. Opening a conversation, sending and marking as read give the same replies whatever concerns exist, so long as the same people are on hold | That the lists, the account and the private threads give no sign of one either, and nor do live updates. How long a reply takes is neither proved nor tested |
| Nobody forges or erases anything | Only a conversation's own people write in it, each as themselves, apart from a coordinator's announcements. Only a student and her chaperone write in their thread, and neither can mark it as seen by the other. No message is edited or deleted, and no role changes. Only an account with a coordinator's rank changes people and pairs, and each seat has the right role | That only a coordinator has that rank. That the first coordinator is added with it is checked when she's added |

The compiler also checks that only `reviews.mark` calls the one function that reviews a message, and that only the exports in src/private_messages.stet can get a private thread. Beyond those, only the mail jobs can ask whether a chaperone has one unread. These checks stop at src/state.stet and its parts, which own those tables, so read any function that's added there. src/main.tests compares the whole server with a plain model, over random runs of messages, reviews, handovers, endings, new pairings, concerns, holds, closings, waits and crashes.

No program can tell whether a chaperone has really read a message. Here her log opens where she left off, and each message's button is below it, so she has to scroll past whatever she marks.

## Reading the code
- src/state.stet has the saved data, src/rules.stet its rules, and src/pace.stet the two limits. src/concern_records.stet has what's saved of a concern, and says who is on hold.
- src/access.stet says who may do what. The private tables can only be reached through src/private_threads.stet, and src/secrecy.stet has the proofs about them, and about who can tell of a concern. The claims about a call are at the top of its export.
- The other files in src/ export what the screens in site/src/ call, and send the mail. Their .tests files play each feature as several people, through the real page and server.
- A chaperone's last activity isn't saved, but comes from an index of the messages, in `State.last_active`. The student's page adds the time from her own private thread.
- site/src/outbox.stet sends each message, and keeps one that's slowed until its turn.
- The page uses Stet's look, data table, dialogs, menus, toasts and combobox. It leaves extra/panes, since the list needs no resizing and a phone shows one side at a time. It leaves tabs too, since a private thread is safer on a screen of its own than one tab away from the mentor.

## Putting it online
For a hosting service, run `stet release --verify --target x86_64-linux-gnu` and then `stet deploy docker`, which adds a Dockerfile and out/backup. Ship everything in out/, and give it these settings. `stet doc DEPLOY BACKUPS` has the rest.
- HOST=0.0.0.0 serves other machines, and PORT is 8080 by default. HOSTS lists the names that people call it by, separated by commas, such as notes.example.com or a router's nas.lan or nas.fritz.box. The server refuses any other, apart from an address or a local name such as localhost.
- STET_BEHIND_PROXY=https says that a proxy in front of it handles TLS. With no proxy, as on a local network, set it to `none`. Passwords and cookies then travel unencrypted.
- DATA is the folder that it saves in, which has to be on a disk that lasts. After the first start, set DATA_THERE=1, so that it won't start empty if that disk is missing. Back it up with `out/backup --from FOLDER --to NEW_FOLDER`, and never with cp.
- STET_MEMORY limits its memory, which is otherwise the machine's. Every message is held there and none is ever deleted, so once it's three quarters full nobody can write until you raise it.
- ADMIN_EMAIL and ADMIN_PASSWORD add a coordinator. Use an address that's yours, since its mail can reset the password. If no coordinator can sign in, a new address adds another.
- SMTP is the mail relay's HOST:PORT, and SMTP_LOGIN is user:password@HOST if it needs a login. MAIL_FROM is the sender's address, and SITE_URL is where a mail's links lead.

Messages aren't encrypted on the disk, so whoever runs the server or holds a backup can read them all, private ones and concerns included. The server's log has no message's text, but it does say which account wrote privately or raised a concern and when, and who was mailed, so keep it from mentors and coordinators. Any coordinator can disable another.
