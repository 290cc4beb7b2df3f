# Notes

## Open questions
- **Should the coordinator's table of pairs show email addresses too?** Today only the dialogs do. So two students with one name and the same mentor look alike in the table, where she picks the pair to hand over or end.

## Rules that always hold
Who may see and do what:
- A **student** reads and writes in her own conversations, and privately with her chaperone.
- A **mentor** reads and writes in their own conversations, within the limits below.
- A **chaperone** reads, reviews and writes in the conversations that she has been given, and privately with their students.
- A **coordinator** invites people, pairs them, changes a chaperone and ends a pairing. She sees how far behind each conversation is, but no messages, unless she's its chaperone.
- Nobody else sees anything, and nobody joins without an invitation.

The rules:
1. Every conversation has one student, one mentor and one chaperone, who is on the staff. The other two can see who she is, and how far she has got.
2. A mentor never has more than six unreviewed messages in a conversation, however many are sent at once.
3. A mentor can't send while one of their unreviewed messages is a week old.
4. A student can always write, in her conversation and privately to its chaperone, however far behind the chaperone is. No count of earlier messages makes her wait more than a minute after her last one of that kind.
5. Only a conversation's chaperone reviews it. A review covers only the messages that were on her screen, skips none, and is never undone.
6. A chaperone sees the conversations that are closest to stopping first.
7. A mentor never sees a private message, or any sign that one exists.
8. Nobody writes in someone else's name, and no message is ever edited or deleted.
9. Nobody's role ever changes, so a mentor can't become a chaperone.
10. Ending a pairing and pairing again never gets a mentor past the limits. The same two can't be paired again until all of the mentor's earlier messages to that student are reviewed.
11. A private message stays between its two people. Neither a new chaperone nor a coordinator can read it, or is told of it.
12. Only a coordinator sees anyone else's email address.

## Other rules that a user would notice
- A message has up to 2,000 characters, and a name up to 60. Only a coordinator changes a name.
- Each person can send 2,000 messages a day in conversations, and another 2,000 in private. Past that, their next of that kind is accepted once a minute has passed since the last one that was, in any of their conversations or threads. A day ends at midnight in Tanzania. The mentor's two limits still apply.
- The page keeps a message that comes sooner, says that it will go within a minute, and sends it by itself, once, even if the writer has moved to another screen. If another of the account's messages takes its turn, it waits for the next. It can't be edited meanwhile, and isn't stored on the device, so a reload loses it. If it then fails for another reason, the writer is told, and has the text to send again.
- A chaperone has caught up once fewer than six of the mentor's messages are unreviewed, and none of those is a week old. She needn't reach the end.
- Only the mentor's messages count toward the limits. The chaperone reviews the student's too, but those never stop a conversation, bring a morning mail or prevent a new pairing.
- The conversation that's closer to stopping is the one that has used up more of its nearer limit. Five days of seven is more than four messages of six.
- Two people may have the same name. So wherever a coordinator chooses someone for a pair or a handover, each is shown with their email address, and she can search by either.
- A student and a mentor have only one conversation at a time. Either may be in several pairs, and each pair has its own limits.
- A conversation comes in pages of 50 messages. A student and a mentor open it at the latest. A chaperone opens it at her place, with the 20 messages before that above it.
- A new chaperone takes over whatever is unreviewed, and the conversation announces her. The old one loses the conversation. She and the student can still read their private thread, but neither can add to it.
- Ending a pairing can't be undone. The mentor loses the conversation. The student keeps it and its chaperone, and can still write in it.
- An ended conversation with unreviewed messages from the mentor keeps the place in both lists that it would have had if it had gone on, and brings the morning mail on the same terms. The lists show that it has ended and how many are waiting, the mail counts it on a line of its own, and nothing calls it paused.
- A refusal to pair the same two again names whoever chaperones the unreviewed messages now. A pair that already exists goes on, whatever an earlier conversation of theirs has unreviewed.
- A chaperone who hasn't accepted her invitation may be given a student. Until she joins, the coordinator's list flags the pair as "Chaperone hasn't joined", and the student's private thread warns her and gives 116. She can still send.
- Disabling a chaperone doesn't hand over her conversations. The coordinator's list flags them, and her students' private threads warn that she can't sign in.
- A chaperone is mailed when a student writes to her privately, unless that student's last message is still unread. If that mail can't be sent, or she's disabled, it waits for as long as it takes, and several that are waiting go as one.
- A chaperone gets one mail at 07:00 in Tanzania while any of her conversations is paused, has four or more of the mentor's messages unreviewed, or will pause within 56 hours, or while any student's private message to her is unread, even after a handover. An unread private message doesn't stop the mentor. No mail names a student or quotes a message.
- A private message that hasn't been sent is never stored on the device, since phones are shared, so a reload loses it. A draft in a conversation comes back after a reload.
- In a private thread, each person sees whether the other has seen their last message. In a conversation, only the chaperone's progress is shown.
