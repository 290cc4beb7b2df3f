# Reviews

## 2027-01-09, of 824e009
I ran the built server by HTTP and in Chromium, and played scenes for whatever takes days. I tried:
- Forty of a mentor's messages at once, the end of the week under an open page, overlapping holds, two coordinators disabling each other at once, and a kill and a restart.
- Blank and odd text, names, addresses, ids and page numbers, a mentor's address as ADMIN_EMAIL, and disabling a mentor whose page is open.
- A mentor's reply headers, live stream and reply times, before and after private messages. I saw no sign of one.
- Double clicks and a held Enter on a review button, drafts across screens and reloads, and a handover or a closing while someone types.
- 1,030 pairs with 60,000 messages, where no query that I timed took over 22 ms, and screens from 360 to 1,280 pixels wide.

I found two bugs, both in what a screen shows. No limit was passed, and no saved message was lost or leaked.

### Bugs
**1. On a tablet, or a phone held sideways, a chaperone can't see the messages of a student who has a longish name.**
- **Input:** pair the student "Mwanaisha Juma Mwakipesile" (26 characters) with the mentor "Mary Thompson", who sends six messages. Their chaperone opens the conversation at 820 × 1180.
- **Right answer:** she sees the messages and their review buttons. SPEC.md has her read and mark them, and NOTES.md allows a name of 60 characters.
- **What it did:** the heading ran down the screen one letter to a line, 1,116 pixels tall, and the log had a height of 0. No message or review button showed, only "Mary Thompson can't send until you catch up". So on that screen she can't end the pause.
- **Also seen with:** the same name at 800 × 1280, 844 × 390 and 915 × 412, "Neema Joseph Mwakyusa" at 820 × 1180, "Neema Mwakipesile" at 844 × 390, and a name of 60 characters at 1024 × 768. All of them work at 390 × 800 and 1280 × 800.

**2. Two people with one name aren't told apart if one's name has a no-break space,** as a name pasted from a mail or a web page may.
- **Input:** invite the students "Neema Juma" and "Neema Juma", the second with U+00A0 as its space. Pair each with the same mentor and chaperone, raise a concern on the second, and open Pairs and that concern as a coordinator.
- **Right answer:** each name has its address beside it. NOTES.md promises that for a shared name, "whatever their roles, capitals or spacing".
- **What it did:** both rows read "Neema Juma", and so did the concern, with no address. She could end the wrong pairing, which can't be undone.

### For the owner to decide
I saw each of these. All but the last follow from what README.md or NOTES.md says.
1. **What a student writes in an ended conversation brings nobody a mail.** Her field there says "Write to Grace", who is its only other reader. She wrote "please help me", and Grace got no mail in the next 14 days.
2. **A private message to a disabled chaperone may never be read.** After a handover, no mail went to either chaperone or the coordinator in 14 days. The student is only told to repeat it if she opens the old thread.
3. **A script with a student's password can keep her from writing.** After 2,000 private messages it took all three turns in three minutes. Her own stayed unsent, while her page said that it would go within a minute, and gave 116.
4. **A few accounts can fill a small server in a day.** With 128 MB, the third student to send the longest messages filled it. Another student's private message and a chaperone's hold were then refused. Disabling an account still worked, and raising STET_MEMORY let her write again.
5. **A chaperone who has only written privately looks away.** The student saw "Active now", and her mentor "Not active yet". This is the open question in NOTES.md.
6. **Whoever has the server's files can read private messages,** which are plain text in the data folder. The log says which account sent each.
7. **Inviting a second person at an address whose invitation is pending says that it worked.** I invited the students Asha Juma and then Neema Juma at one family address. The page said "The invitation is on its way", but Neema wasn't added, and the only account is Asha's.
