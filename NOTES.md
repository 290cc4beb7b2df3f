# Notes

## Open questions
Each has the answer that the app goes by today.
- **May "students can always write" have a ceiling?** It has one that no person would reach: 2,000 messages a day, and 2,000 more in private. Without it, a script with one student's password fills the server in under a minute, and then no student can write. With it, that takes days (up to 32 MB each), during which her chaperone sees thousands of unread messages and a coordinator can disable the account. The cost is that such a script can use up that one student's day.
- **Who notices a private message that's never read?** Only the student, who sees "Not seen yet". Her chaperone gets one mail and no reminder, the mentor can go on writing, and no coordinator is told. A daily reminder would give nothing away, but telling a coordinator would reveal that she wrote.
- **May someone who hasn't accepted her invitation be made a chaperone?** Yes, so that a term can be set up in one sitting. If she never accepts, the mentor is stopped as usual, but the student isn't warned that nobody reads her private messages. Refusing such a pairing would prevent that.
- **Do unreviewed messages still count once a pairing ends?** No. They stay in the chaperone's list, below every conversation that's nearer to stopping, and bring no mail. If a coordinator pairs the same two again, the mentor starts with a fresh six. She could instead be refused until the old ones are reviewed.
- **How far does a chaperone have to "catch up"?** Until fewer than six of the mentor's messages are unreviewed, and none of those is a week old. She needn't reach the end.
- **Do a student's messages count toward the limits?** No. The chaperone reviews them too, but only the mentor's can stop the conversation or bring a morning mail.
- **Which is closer to stopping, four messages or five days?** Whichever has used up more of its limit. Five days of seven is more than four messages of six.
- **Does a new chaperone see what a student wrote privately to the last one?** No. It stays between the two of them, and the coordinator can't read it either. A fund whose safeguarding policy needs a second reader has to change this, and tell its students.
- **Is 116 the number to give a student who is in danger?** Her private thread gives it, as Tanzania's free child helpline. The fund should confirm it.
- **Does every student have an email address, and read English?** The app assumes so. It needs the address for her invitation, and has no Kiswahili yet.

## Rules that always hold
Who may see and do what:
- A **student** reads and writes in her own conversations, and privately with her chaperone.
- A **mentor** reads and writes in their own conversations, within the limits below.
- A **chaperone** reads, reviews and writes in the conversations that she has been given, and privately with their students.
- A **coordinator** invites people, pairs them, changes a chaperone and ends a pairing. She sees how far behind each conversation is, but no messages, unless she's its chaperone.
- Nobody else sees anything, and nobody joins without an invitation.

The rules:
1. Every conversation has one student, one mentor and one chaperone, who is on the staff. The other two can see who she is, and how far she has got.
2. A mentor never has more than six unreviewed messages in a conversation, however many are sent at once.
3. A mentor can't send while one of their unreviewed messages is a week old.
4. A student can always write, in her conversation and privately to its chaperone, however far behind the chaperone is. Only the daily allowance below can stop her.
5. Only a conversation's chaperone reviews it. A review covers only the messages that were on her screen, skips none, and is never undone.
6. A chaperone sees the conversations that are closest to stopping first.
7. A mentor never sees a private message, or any sign that one exists.
8. Nobody writes in someone else's name, and no message is ever edited or deleted.
9. Nobody's role ever changes, so a mentor can't become a chaperone.

## Other rules that a user would notice
- A message has up to 2,000 characters, and a name up to 60. Only a coordinator changes a name.
- Each person can send 2,000 messages a day in conversations, and another 2,000 in private. A day ends at midnight in Tanzania.
- A student and a mentor have only one conversation at a time. Either may be in several pairs, and each pair has its own limits.
- A conversation comes in pages of 50 messages. A student and a mentor open it at the latest. A chaperone opens it at her place, with the 20 messages before that above it.
- A new chaperone takes over whatever is unreviewed, and the conversation announces her. The old one loses the conversation. She and the student can still read their private thread, but neither can add to it.
- Ending a pairing can't be undone. The mentor loses the conversation. The student keeps it and its chaperone, and can still write in it.
- Disabling a chaperone doesn't hand over her conversations. The coordinator's list flags them, and her students' private threads warn that she can't sign in.
- A chaperone is mailed when a student writes to her privately, unless that student's last message is still unread. If that mail can't be sent, or she's disabled, it waits for as long as it takes, and several that are waiting go as one. She's also mailed at 07:00 in Tanzania while any of her conversations is paused, has four or more of the mentor's messages unreviewed, or will pause within 56 hours. No mail names a student or quotes a message.
- A private message that hasn't been sent is never stored on the device, since phones are shared, so a reload loses it. A draft in a conversation comes back after a reload.
- In a private thread, each person sees whether the other has seen their last message. In a conversation, only the chaperone's progress is shown.
