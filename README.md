# Sambamba

A mentoring message service for a scholarship fund in Tanzania. *Sambamba* is Kiswahili for "side by side".

Each student has a mentor, and each conversation has a chaperone from the fund's staff, who marks how far she has read. Once six of the mentor's messages are unreviewed, or one has waited a week, the mentor has to wait for her. A student can always write, and has a private thread with her chaperone that the mentor gets no sign of. A coordinator invites people, pairs them, and sees who is keeping up. NOTES.md has the rules, and the questions that the brief left open.

## Starting it
    ADMIN_EMAIL=you@example.com ADMIN_PASSWORD='a long password' stet run --watch

Open http://127.0.0.1:8081 and sign in as that coordinator. Under **People**, invite a student, a mentor and a chaperone. `stet run` prints each invitation's link in place of mailing it, so open each in a browser profile of its own. Then pair them under **Pairs**. With no settings the server still starts, but nobody can sign in.

`stet test` runs the tests, which need Node 22.15 or later and Chromium. `stet prove` proves the claims.

## What's proved, and what's only tested
The proofs take the store's own code on trust. Nothing about the page is proved.

| Rule | Proved | Only tested |
|-|-|-|
| The mentor's limits | No change saves a mentor's message that leaves more than six unreviewed, or that's sent once one has waited a week | That only the mentor's messages count, that a review makes room again, and that messages sent at once take turns |
| A student can always write | The check of the limits refuses nobody but a mentor | That her message is then saved, and that she can always write privately |
| A review covers what was on the screen | Only the conversation's chaperone reviews. The function that saves a review leaves alone any message whose receipt wasn't passed | That a receipt is only sent with its message, and that a button passes just the receipts drawn above it. That a review skips nothing is checked on every change |
| A mentor gets no sign of private messages | A mentor's conversation, list and account queries give the same reply or refusal whatever private messages exist, and so do the private queries if a mentor calls them | The same for a mentor's writes and live updates, and for a coordinator. How long a reply takes is neither proved nor tested |
| Closest to stopping first | The sort drops nothing, goes by the nearer limit, and never puts a paused conversation below one that's going | Which conversations are sorted, and reading their figures from the store |
| Nobody forges or erases anything | Only a conversation's own people write in it, each as themselves, apart from a coordinator's announcements. Only a student and her chaperone write in their thread. No message is edited or deleted, and no role changes | Who may read a conversation. That only a coordinator changes people and pairs, and that each seat has the right role, are checked on every change |

No program can tell whether a chaperone has really read a message. Here her log opens where she left off, and each message's button is below it, so she has to scroll past whatever she marks.

## Reading the code
- src/state.stet has the saved data, src/rules.stet its rules, and src/pace.stet the two limits.
- src/access.stet says who may do what. The private tables can only be reached through src/private_threads.stet, and src/secrecy.stet has the proofs about them.
- The other files in src/ export what the screens in site/src/ call, and send the mail. Their .tests files play each feature as several people, through the real page and server.
- The page uses Stet's look, data table, dialogs, menus, toasts and combobox. It leaves extra/panes, since the list needs no resizing and a phone shows one side at a time. It leaves tabs too, since a private thread is safer on a screen of its own than one tab away from the mentor.

## Putting it online
For a hosting service, run `stet release --verify --target x86_64-linux-gnu` and then `stet deploy docker`, which adds a Dockerfile and out/backup. Ship everything in out/, and give it these settings. `stet doc DEPLOY BACKUPS` has the rest.
- HOST=0.0.0.0 serves other machines, and PORT is 8080 by default. HOSTS lists the names that people call it by, separated by commas, such as notes.example.com or a router's nas.lan or nas.fritz.box. The server refuses any other, apart from an address or a local name such as localhost.
- STET_BEHIND_PROXY=https says that a proxy in front of it handles TLS. With no proxy, as on a local network, set it to `none`. Passwords and cookies then travel unencrypted.
- DATA is the folder that it saves in, which has to be on a disk that lasts. After the first start, set DATA_THERE=1, so that it won't start empty if that disk is missing. Back it up with `out/backup --from FOLDER --to NEW_FOLDER`, and never with cp.
- ADMIN_EMAIL and ADMIN_PASSWORD add a coordinator. Use an address that's yours, since its mail can reset the password. If no coordinator can sign in, a new address adds another.
- SMTP is the mail relay's HOST:PORT, and SMTP_LOGIN is user:password@HOST if it needs a login. MAIL_FROM is the sender's address, and SITE_URL is where a mail's links lead.

Messages aren't encrypted on the disk, so whoever runs the server or holds a backup can read them all, private ones included. Any coordinator can disable another.
