# Reviews

## 2027-01-09, of 824e009
I ran the built server by HTTP and in Chromium, and played scenes for whatever takes days. I tried:
- Forty of a mentor's messages at once, the end of the week under an open page, overlapping holds, two coordinators disabling each other at once, and a kill and a restart.
- Blank and odd text, names, addresses, ids and page numbers, a mentor's address as ADMIN_EMAIL, and disabling a mentor whose page is open.
- A mentor's reply headers, live stream and reply times, before and after private messages. I saw no sign of one.
- Double clicks and a held Enter on a review button, drafts across screens and reloads, and a handover or a closing while someone types.
- 1,030 pairs with 60,000 messages, where no query that I timed took over 22 ms, and screens from 360 to 1,280 pixels wide.

I found two bugs, both in what a screen shows. No limit was passed, and no saved message was lost or leaked.

### Bugs
**1. On a tablet, or a phone held sideways, a chaperone can't see the messages of a student who has a longish name.**
- **Input:** pair the student "Mwanaisha Juma Mwakipesile" (26 characters) with the mentor "Mary Thompson", who sends six messages. Their chaperone opens the conversation at 820 × 1180.
- **Right answer:** she sees the messages and their review buttons. SPEC.md has her read and mark them, and NOTES.md allows a name of 60 characters.
- **What it did:** the heading ran down the screen one letter to a line, 1,116 pixels tall, and the log had a height of 0. No message or review button showed, only "Mary Thompson can't send until you catch up". So on that screen she can't end the pause.
- **Also seen with:** the same name at 800 × 1280, 844 × 390 and 915 × 412, "Neema Joseph Mwakyusa" at 820 × 1180, "Neema Mwakipesile" at 844 × 390, and a name of 60 characters at 1024 × 768. All of them work at 390 × 800 and 1280 × 800.

**2. Two people with one name aren't told apart if one's name has a no-break space,** as a name pasted from a mail or a web page may.
- **Input:** invite the students "Neema Juma" and "Neema Juma", the second with U+00A0 as its space. Pair each with the same mentor and chaperone, raise a concern on the second, and open Pairs and that concern as a coordinator.
- **Right answer:** each name has its address beside it. NOTES.md promises that for a shared name, "whatever their roles, capitals or spacing".
- **What it did:** both rows read "Neema Juma", and so did the concern, with no address. She could end the wrong pairing, which can't be undone.

### For the owner to decide
I saw each of these. All but the last follow from what README.md or NOTES.md says.
1. **What a student writes in an ended conversation brings nobody a mail.** Her field there says "Write to Grace", who is its only other reader. She wrote "please help me", and Grace got no mail in the next 14 days.
2. **A private message to a disabled chaperone may never be read.** After a handover, no mail went to either chaperone or the coordinator in 14 days. The student is only told to repeat it if she opens the old thread.
3. **A script with a student's password can keep her from writing.** After 2,000 private messages it took all three turns in three minutes. Her own stayed unsent, while her page said that it would go within a minute, and gave 116.
4. **A few accounts can fill a small server in a day.** With 128 MB, the third student to send the longest messages filled it. Another student's private message and a chaperone's hold were then refused. Disabling an account still worked, and raising STET_MEMORY let her write again.
5. **A chaperone who has only written privately looks away.** The student saw "Active now", and her mentor "Not active yet". This is the open question in NOTES.md.
6. **Whoever has the server's files can read private messages,** which are plain text in the data folder. The log says which account sent each.
7. **Inviting a second person at an address whose invitation is pending says that it worked.** I invited the students Asha Juma and then Neema Juma at one family address. The page said "The invitation is on its way", but Neema wasn't added, and the only account is Asha's.

## 2027-01-09, second review, of 2d0cd47
The code is the same as in the review above, so its findings stand, and I looked elsewhere. I ran the built server in Chromium 156 with a mail relay on the loopback address, and played scenes for whatever takes days. I tried:
- A shared phone: signing out offline or in another tab, Back, the next person signing in, and what's left in the browser's files.
- Sending on a slow or dead network, typing on or reloading meanwhile, a session that ends while she types, eight tabs, and plain HTTP on a local network.
- Which messages are really on the screen when they count as read, and the Pairs table's filters and dialogs as its rows move.
- A relay that refuses some addresses, a server that's down at 07:00, and invitations that expire, or are disabled or withdrawn.
- Starting on data from 2503486 and b942e18, on a data file that's cut short, altered or missing, and twice on one folder.
- 3,000 accounts in 1,500 pairs, and a concern with 2,000 messages attached. No screen that I timed took over 2 seconds.

I didn't try a release, a backup or a restore. I found three bugs, all in the page. No limit was passed, and I saw no sign of a private message reach a mentor.

### Bugs
**1. A private message counts as seen though it was never on the chaperone's screen.**
- **Input:** Asha writes privately "He asked me to meet him alone", and then 1,300 characters about her fees. Grace opens the thread at 390 × 800.
- **Right answer:** the first message stays unread until Grace has had it on her screen. README.md says that "a private message stays unread until it has been shown", and NOTES.md has a mail each morning until then.
- **What it did:** the thread opened at its foot, with just the second message in view, and nothing to say that an unread one was above it. Both counted as read at once, and Asha saw "Seen". A thread that counts as read brings no morning mail.
- **Also seen with:** twelve short messages, of which the first five were out of view. And while Grace had scrolled up, Asha sent "Please call me". It landed below the screen with no notice, Asha saw "Seen", and Grace's list showed nothing new.

**2. A private message that hasn't been sent is stored on the device, and stays after she signs out.**
- **Input:** in an ordinary Chromium profile, not an incognito one, Asha types "He asked me to meet him alone" in her private thread. She waits six seconds, goes back to the list without sending, signs out and closes the browser. Search the profile's files for those words, as UTF-8 and UTF-16.
- **Right answer:** they're nowhere. NOTES.md says that an unsent private message, note or outcome "is never stored on the device, since phones are shared".
- **What it did:** the whole sentence was unencrypted in `Default/Sessions/Session_…`, before the sign-out, after it, and once the browser had closed. Reading it takes the device's files, as on a school's shared computer, since Back didn't show it. I tried only desktop Chromium.
- **Also seen with:** a concern's unsent note, an unsent outcome, and a private message that she did send. A page can avoid it: with `autocomplete="off"` set on the field by hand, the same steps left nothing.

**3. Once a chaperone is disabled, Pairs no longer says which of her pairs are paused or have ended.**
- **Input:** Grace chaperones Zawadi and Mary, who is paused at six. She also chaperones an ended pairing of Asha and Mary with nothing unreviewed, and their new one. Disable Grace, open Pairs, and filter Status by "Paused" and then by "Ended".
- **Right answer:** the first finds Zawadi's pair, and the second Asha's old one, as they did before Grace was disabled. Mary is still paused, and README.md has the coordinator see who is keeping up.
- **What it did:** both found nothing, and the filter said "Paused 0", just when nobody could end the pause. Asha's two rows read exactly alike, "0 of 6, Chaperone is disabled", so the table didn't say which was still going.

### For the owner to decide
I saw each of these, and no rule forbids it.
1. **A private thread that's left open on a screen marks each new message as "Seen",** with nobody touching it. If the chaperone has gone home, the student is misled, and no morning mail follows.
2. **A student isn't told that her mentor has been disabled.** Fourteen days later her conversation looked as usual, and still said "Write to Grace". A hold or a disabled chaperone does bring her a notice.
3. **Nobody on the staff is told when the relay refuses an address.** A refused invitation still showed as "Invited". So a chaperone whose mailbox has closed could miss every mail about a private message, with no flag in Pairs.
4. **Times such as "Active 2 hours ago" go by the device's clock.** With the page's clock ten days fast, a chaperone who had just written was "Active 1 week ago", and a going conversation said "Pauses 3 days ago".
