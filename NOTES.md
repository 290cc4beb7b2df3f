# Notes

## Open questions
None.

## Rules that always hold
Who may see and do what:
- A **student** reads and writes in her own conversations, and privately with her chaperone.
- A **mentor** reads and writes in their own conversations, within the rules below.
- A **chaperone** reads, reviews and writes in the conversations that she has been given, and privately with their students. She raises concerns on those conversations.
- A **coordinator** invites people, pairs them, changes a chaperone, ends a pairing and closes a concern, even one on a conversation that she chaperones. She sees how far behind each conversation is, but no messages apart from those attached to a concern, unless she's its chaperone.
- Nobody else sees anything, and nobody joins without an invitation.

Each numbered rule has to hold. Any lines under it give its details, which a ticket may change.
1. Every conversation has one student, one mentor and one chaperone, who is on the staff. The other two can see who she is and how far she has got.
2. A mentor never has more than six unreviewed messages in a conversation, however many are sent at once.
3. A mentor can't send while one of their unreviewed messages is a week old.
4. A student can always write, in her conversation and privately to its chaperone, however far behind the chaperone is. No count of earlier messages makes her wait more than a minute after her last one of that kind.
5. Only a conversation's chaperone reviews it. A review covers only the messages that were on her screen, skips none, and is never undone.
6. A chaperone sees the conversations that are on hold first, and otherwise those that are closest to stopping.
   - The closer one has used up more of its nearer limit. Five days of seven is more than four messages of six.
7. A mentor never sees a private message, or any sign that one exists.
8. Nobody writes in someone else's name, and no message is ever edited or deleted.
9. Nobody's role ever changes, so a mentor can't become a chaperone.
10. **Pairing again** never gets a mentor past the limits. The same two can't be paired again until all of the mentor's earlier messages to that student are reviewed.
    - The refusal names whoever chaperones those messages now.
    - The same two have only one conversation going at a time. Either may be in other pairs, each with its own limits.
11. A private message stays between its two people. Neither a new chaperone nor a coordinator can read it, or is told of it.
12. Only a coordinator sees anyone else's email address.
13. **A mentor on hold** can't send or read any message, or be newly paired. Only a coordinator's closing ends a hold.
    - The chaperone turns on a concern's hold as she raises it, or later, and can't turn it off. The mentor is on hold while any open concern about them has one, even on a conversation that has ended.
    - The mentor sees only "The fund has put your conversations on hold", with no hint of which one caused it, or who.
    - Each going conversation tells its student that the mentor can't read or write for now, that she has done nothing wrong, and that the mentor may later read what she writes. That replaces the notice of a pause.
    - The chaperone's list and Pairs mark those conversations "On hold". A hold leaves no announcement, and makes no difference to reviews, the week, the chaperone's count of paused conversations or her morning mail.
    - When the last hold goes, the mentor has their going conversations back, with whatever was written meanwhile.
14. Only coordinators and the conversation's chaperone see a concern. One without a hold gives nobody else any sign.
15. A concern is never reopened, and nothing in one is edited or deleted. A private message is never attached to one.
16. **Last active:** a student and her mentor see when their chaperone was last active, and only her own work moves that time.
    - It's the latest time that she wrote or marked a message as reviewed in any conversation, even one that's no longer hers. Nothing else counts: not signing in, looking at a page, a refused call, a review that marks nothing new, a private message, a concern or her work as a coordinator.
    - Both see the same time, for whoever is chaperone now, so that the student can't give a private message away by mentioning it.
    - Their header says, for example, "Active 2 hours ago" or "Not active yet", and an open page follows it. The student still sees it once the pairing has ended. The chaperone's own header doesn't have it.
17. A chaperone's work in one conversation reviews nothing in another, and ends no pause there.
18. **Seen:** a private message stays unread until it has been on its reader's screen, and a student's brings the morning mail until then.
    - It's seen once all of it has been in view, perhaps a part at a time, and every earlier one is seen. Whatever else was in view is forgotten when the reader leaves the thread.
    - Each of the two is shown whether the other has seen their last message. A conversation shows only the chaperone's progress.
    - A thread opens at its first unread message. While one is out of view, the thread says so, and has a button that goes to it.
    - What arrives moves the thread only if the reader is at its foot, or over a page of messages comes at once. Replying takes her to the foot, and marks nothing that it skips.

## Other rules that a user would notice
People and pairs:
- A name has up to 60 characters, and only a coordinator changes one.
- Two people may have the same name. So wherever a coordinator chooses someone, each is shown with their email address, and she can search by either. In Pairs and in concerns, she sees the address beside any name that two accounts share, whatever their roles. That comparison ignores capitals and zero-width characters, and takes any run of spaces as one.
- A new chaperone takes over whatever is unreviewed, and the conversation's concerns, open and closed. The conversation announces her, and the old one loses it and its concerns. She and the student can still read their private thread, but neither can add to it.
- Ending a pairing can't be undone. The student keeps the conversation and its chaperone, and can still write in it. While any of the mentor's messages in it is unreviewed, the lists say that it has ended and how many are waiting, the morning mail counts it on a line of its own, and nothing calls it paused.
- A chaperone who hasn't joined may be given a student, and one who is disabled keeps her conversations. Either way, Pairs flags it beside the pair's own status, and the student's private thread warns her and gives 116.
- The Status filter in Pairs finds a pair by its own status, and also by "Needs a chaperone" if its chaperone is disabled.

Messages:
- The chaperone reviews the student's messages too, but those never stop a conversation, bring a morning mail or prevent a new pairing.
- A conversation comes in pages of 50 messages. A student and a mentor open it at the latest. A chaperone opens it at her place, with the 20 messages before that above it.
- The day's 2,000 messages of a kind are counted over all of a person's conversations, or all of their threads, until midnight in Tanzania.
- The page keeps a message that has been slowed, says that it will go within a minute, and sends it by itself, once, even from another screen. If another of the account's messages takes its turn, it waits for the next. It can't be edited meanwhile, and isn't stored on the device, so a reload loses it. If it then fails for another reason, the writer is told, and has the text to send again.
- A conversation's draft comes back in its field after a reload, a link or a closed tab, with a button to discard it. If a reload cuts off a message's answer, the writer is asked to check whether it was saved.
- A private message, a concern's note or an outcome is never left on the device, sent or unsent, even in the browser's own files, since phones and computers are shared. So a reload loses an unsent one.
- On any screen from 360 × 640 or 640 × 360 upward, a conversation or a private thread gives its messages at least a third of the height. Long names in its header are shortened. If the notices and the field still don't fit, the header scrolls away to make room. A phone shows it without the list, whichever way it's held.

Concerns:
- A concern can be raised on a conversation that has ended. The form says who will read the note, that the mentor will notice a hold, and to talk with the student before passing on a confidence.
- A note or an outcome has up to 2,000 characters. A note can have up to 20 messages attached, whoever wrote them.
- A concern shows its student, its mentor and whoever is chaperone now, each note, hold and attached message with who and when, and its outcome.
- A coordinator's navigation has the number of open concerns. Her Concerns screen lists open ones with a hold, then other open ones, each in the order that they were raised, and then closed ones, latest closed first. It's searched by mentor.
- The dialog for closing says whether that will end the mentor's hold. Closing is refused if another concern has changed that meanwhile, or if this one is already closed. After any refusal she keeps the text of her outcome.

Mail:
- A chaperone is mailed when a student writes to her privately, unless that student's last message is still unread. If she's disabled, that mail waits until she's enabled.
- Every coordinator who can sign in is mailed when a concern is raised, and when its hold is turned on later.
- Both of those mails outlast an outage of any length, and several of a kind that are waiting go as one.
- An unread private message brings its chaperone the morning mail even after a handover. A coordinator who also chaperones gets one morning mail, which says both things.
- None of these mails names or quotes anyone.
