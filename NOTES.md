# Notes

## Open questions
None.

## Rules that always hold
Who may see and do what:
- A **student** reads and writes in her own conversations, and privately with her chaperone.
- A **mentor** reads and writes in their own conversations, within the limits below, unless they're on hold.
- A **chaperone** reads, reviews and writes in the conversations that she has been given, and privately with their students. She raises concerns on those conversations.
- A **coordinator** invites people, pairs them, changes a chaperone, ends a pairing and closes a concern, even one on a conversation that she chaperones. She sees how far behind each conversation is, but no messages apart from those attached to a concern, unless she's its chaperone.
- Nobody else sees anything, and nobody joins without an invitation.

The rules:
1. Every conversation has one student, one mentor and one chaperone, who is on the staff. The other two can see who she is, how far she has got, and when she was last active.
2. A mentor never has more than six unreviewed messages in a conversation, however many are sent at once.
3. A mentor can't send while one of their unreviewed messages is a week old.
4. A student can always write, in her conversation and privately to its chaperone, however far behind the chaperone is. No count of earlier messages makes her wait more than a minute after her last one of that kind.
5. Only a conversation's chaperone reviews it. A review covers only the messages that were on her screen, skips none, and is never undone.
6. A chaperone sees the conversations that are on hold first, and otherwise those that are closest to stopping.
7. A mentor never sees a private message, or any sign that one exists.
8. Nobody writes in someone else's name, and no message is ever edited or deleted.
9. Nobody's role ever changes, so a mentor can't become a chaperone.
10. Ending a pairing and pairing again never gets a mentor past the limits. The same two can't be paired again until all of the mentor's earlier messages to that student are reviewed.
11. A private message stays between its two people. Neither a new chaperone nor a coordinator can read it, or is told of it.
12. Only a coordinator sees anyone else's email address.
13. A mentor on hold can't send or read any message, or be newly paired. Only a coordinator's closing ends a hold.
14. Only coordinators and the conversation's chaperone see a concern. One without a hold gives nobody else any sign.
15. A concern is never reopened, and nothing in one is edited or deleted. A private message is never attached to one.
16. Only a chaperone's own work moves the time at which she was last active.
17. Her being active in one conversation reviews nothing in another, and ends no pause there.
18. A private message stays unread until it has been on its reader's screen, and a student's brings the morning mail until then.

## Other rules that a user would notice
- A message has up to 2,000 characters, and a name up to 60. Only a coordinator changes a name.
- Each person can send 2,000 messages a day in conversations, and another 2,000 in private. Past that, their next of that kind is accepted once a minute has passed since the last one that was, in any of their conversations or threads. A day ends at midnight in Tanzania. The mentor's two limits still apply.
- The page keeps a message that comes sooner, says that it will go within a minute, and sends it by itself, once, even if the writer has moved to another screen. If another of the account's messages takes its turn, it waits for the next. It can't be edited meanwhile, and isn't stored on the device, so a reload loses it. If it then fails for another reason, the writer is told, and has the text to send again.
- A chaperone has caught up once fewer than six of the mentor's messages are unreviewed, and none of those is a week old. She needn't reach the end.
- Only the mentor's messages count toward the limits. The chaperone reviews the student's too, but those never stop a conversation, bring a morning mail or prevent a new pairing.
- The conversation that's closer to stopping is the one that has used up more of its nearer limit. Five days of seven is more than four messages of six.
- Two people may have the same name. So wherever a coordinator chooses someone for a pair or a handover, each is shown with their email address, and she can search by either. In the table of pairs and in concerns, she sees the address beside any name that two accounts share, whatever their roles or capitals. In comparing names, any run of spaces of any kind counts as one space, and zero-width characters don't count. A name is saved as it was typed.
- A student and a mentor have only one conversation at a time. Either may be in several pairs, and each pair has its own limits.
- A conversation comes in pages of 50 messages. A student and a mentor open it at the latest. A chaperone opens it at her place, with the 20 messages before that above it.
- On any screen from 360 × 640 or 640 × 360 upward, a conversation or a private thread gives its messages at least a third of the height. Long names in its header are shortened. If the notices and the field still don't fit, the header scrolls away to make room. A phone shows it without the list, whichever way it's held.
- A new chaperone takes over whatever is unreviewed, and the conversation announces her. The old one loses the conversation. She and the student can still read their private thread, but neither can add to it.
- Ending a pairing can't be undone. The mentor loses the conversation. The student keeps it and its chaperone, and can still write in it.
- An ended conversation with unreviewed messages from the mentor keeps the place in both lists that it would have had if it had gone on, and brings the morning mail on the same terms. The lists show that it has ended and how many are waiting, the mail counts it on a line of its own, and nothing calls it paused.
- A refusal to pair the same two again names whoever chaperones the unreviewed messages now. A pair that already exists goes on, whatever an earlier conversation of theirs has unreviewed.
- A chaperone who hasn't accepted her invitation may be given a student. Until she joins, the coordinator's list flags the pair as "Chaperone hasn't joined", and the student's private thread warns her and gives 116. She can still send.
- Disabling a chaperone doesn't hand over her conversations. The coordinator's list flags them beside each pair's own status, and the Status filter finds them by either. Her students' private threads warn that she can't sign in.
- A chaperone is mailed when a student writes to her privately, unless that student's last message is still unread. If that mail can't be sent, or she's disabled, it waits for as long as it takes, and several that are waiting go as one.
- A chaperone gets one mail at 07:00 in Tanzania while any of her conversations is paused, has four or more of the mentor's messages unreviewed, or will pause within 56 hours, or while any student's private message to her is unread, even after a handover. An unread private message doesn't stop the mentor. No mail names a student or quotes a message.
- A private message, a concern's note or an outcome is never left on the device, sent or unsent, even in the browser's own files, since phones and computers are shared. So a reload loses an unsent one.
- A draft in a conversation comes back in its field after a reload, a link or a closed tab, whatever was sent before it, with a button to discard it. Signing out erases it. If a reload cuts off a message's answer, the writer is asked to check whether it was saved.
- In a private thread, each person sees whether the other has seen their last message. In a conversation, only the chaperone's progress is shown.
- A private thread opens at its first unread message, for either reader. A message is seen once all of it has been in view, perhaps a part at a time, and every earlier one is seen. What she had in view beyond that is forgotten when she leaves the thread.
- While an unread private message is out of view, the thread says so, and has a button that goes to it. What arrives moves the thread only if she's at its foot, or over a page of messages comes at once. Sending takes her there, and marks nothing that it skips.

When the chaperone was last active:
- A conversation's header shows its student and its mentor that time for whoever is its chaperone now, as in "Active 2 hours ago", or else "Not active yet". An open page follows it, and the student still sees it once the pairing has ended. The chaperone's own header doesn't have it.
- It's the latest time that she wrote in any conversation or marked a message as reviewed, even in one that's no longer hers. A student and her mentor always see the same time, so that she can't give a private message away by mentioning it.
- Nothing else counts: not signing in, looking at a page, anything that's refused, a review that marks nothing new, a private message, anything in a concern, or a coordinator's work on people and pairs and its announcements.

Concerns and holds:
- A conversation's chaperone can raise a concern on it, even after it has ended, unless it already has an open one. She writes a note, and chooses whether to put the mentor on hold. The form says who will read the note, that the mentor will notice a hold, and to talk with the student before passing on a confidence.
- A note has up to 2,000 characters, and up to 20 of that conversation's messages attached, whoever wrote them. Attaching reviews nothing. An open concern takes up to 100 notes, and its hold can be turned on at any time, but never off.
- After a handover, the conversation's concerns, open and closed, pass to the new chaperone, and the old one loses them.
- A mentor is on hold while any open concern on a conversation of theirs has a hold, even if that conversation has ended. In place of their conversations they see only "The fund has put your conversations on hold", with no hint of which one caused it, or who.
- Each of that mentor's going conversations tells its student that the mentor can't read or write for now, and that she has done nothing wrong. It also says that the mentor may later read what she writes there. That takes the place of the notice of a pause.
- In the chaperone's and the coordinator's lists, those going conversations show "On hold" and come above all others, closest to stopping first. The Status filter offers "On hold". Reviews, the week and the chaperone's morning mail take no account of a hold.
- When the last hold goes, the mentor has their going conversations back, with whatever was written meanwhile, under the two limits. A hold leaves no announcement in a conversation.
- A coordinator's navigation has the number of open concerns. Her Concerns screen lists open ones with a hold, then other open ones, each in the order that they were raised, and then closed ones, latest closed first. It's searched by mentor.
- A concern shows its student, its mentor and whoever is chaperone now, and each note, hold and attached message with who and when. It shows no other message.
- Only a coordinator closes a concern, with an outcome of up to 2,000 characters, which the chaperone sees. She may be that chaperone herself. The dialog says whether that will end the mentor's hold.
- Closing is refused if the concern has gained a note or a hold that wasn't on her screen, or is already closed. It's also refused if another concern has meanwhile changed whether this closing ends the hold, since the dialog would have misled her. She keeps the text of her outcome.
- Every coordinator who can sign in is mailed when a concern is raised, and when its hold is turned on later. That mail outlasts an outage, and several that are waiting go as one. She also gets the 07:00 mail while any concern is open, which is the same one mail as she gets as a chaperone. No mail names or quotes anyone.
