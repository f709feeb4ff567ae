# Reviews

## 2027-01-09, of 3d6de6a

I found two bugs. Both are in the mail, and both need a relay that fails for a while. I found none in the chains, in who may see or do what, or on the screens.

### What I tried

- 5,000 random actions on the built server, checked against a brute-force model of NOTES.md. They had 79 handovers that two coaches confirmed at once, ten kills and restarts, and every page of the history.
- A real SMTP relay that deferred or refused some runners among good ones, and simulated outages of an hour to three days.
- A visitor, a supporter and a runner making a coach's calls. Joining or inviting with an address that's taken, invited or in other capitals, odd names, and an ADMIN_EMAIL that's already a member's.
- On the screens: double presses, a chain that's replaced while a question about it is open, far-off dates, another time zone across a change of the clocks, and a 320 px phone.

### Bugs, worst first

In both, Ann needs a 10 and has a 9, Bo needs a 9 and has an 8, and Cy needs an 8. Sam is a supporter and Kim is a coach.

**1. "Your handover is off" can arrive after the news of the next handover, which is on.**

- *Input:* Sam's 10 has started the chain Ann, Bo and Cy, and Kim has set its handover for Friday. Ann edits her pair's note, which replaces the chain. For the next ten seconds the relay answers `451 4.7.1 Try again later`, and then it works. Ten seconds after that, Kim sets the new chain's handover for Friday.
- *Right answer:* nobody's latest email says that their handover is off while it's on. The emails name no chain and no time, so their order is all that a reader has to go by. One runner who believes the last one and stays home stops the handover for everyone.
- *What it did:* the built server sent "Your handover has a new time" to all four at 20 s, and "Your handover is off" to Bo, Cy and Sam at 300 s. Nothing followed it, and Friday's handover stood. In a scene with the relay down for an hour, and Cy saying no instead, Ann and Bo also got the two in that order.

**2. A runner is never told of their step if their mailbox was full at that moment, or the relay was down for three days.**

- *Input:* Ann is in line, and Sam offers a 10. The relay answers her address once with `552 5.2.2 Mailbox full`, and takes her mail from then on. Or else the relay is down for 76 hours from the offer, and then comes back.
- *Right answer:* she's emailed once mail can be sent again. NOTES.md's second rule under Mail says "So long as mail can be sent, a runner whose step has gone unanswered for an hour has been emailed since it was proposed", and it also says that an email that the relay turned down doesn't count.
- *What it did:* her step stayed open, and she got no email: none in the 24 hours after a 552, and none in the 48 hours after the outage (both in scenes). After an outage of 70 hours she did get one. On the built server, the runner with the full mailbox had none after eleven minutes and a restart, while those refused with 451, 550 or 554 had theirs after five. Only the server's log says so. Coaches see her as "Deciding", and may go on without her. Pressing Remind does reach her.

### For the owner to decide

NOTES.md or README.md allows each of these, and I saw each on the built server.

- **Remind sends nothing at first to a runner who was emailed in the last hour,** though the ticket says "straight away". This is NOTES.md's open question.
- **Editing a note undoes a chain that's ready.** With three yeses and a time set, Ann changed only her pair's note. The same three runners were asked again, and the time was gone. Her form does warn her.
- **A runner can undo a coach's going on without them.** Kim went on without Ann, which left Sam's pair on the shelf. Ann pressed Reconsider, and at once the same chain was waiting for her again.
- **A no can follow the wrong pair.** Bo said no to Ann's 9. When she replaced it with another 9 of another kind, he wasn't offered that. When she took her pair off and listed the first one again, he was asked again about the pair that he'd refused.
- **A name in a handover's place is shown to the donor.** With "Ann's locker" as the place, Sam learns that Ann has asked for shoes. The form doesn't warn the coach of that.

## 2027-01-09, a second review, of fa8feb1

I looked where the first review didn't, and found one small bug, on the handover's checklist. The program hasn't changed since that review, so its two bugs are still open.

### What I tried

- The built server in Chromium: the same pair offered twice, forms after a reload, Back or Escape, a second person at the same browser, two coaches planning one handover, and sorting and searching the tables. Also a role that ends while its screen is open, a 50-second outage, and a chain of 18 on a phone.
- Accounts: joining with a wrong code, an invitation opened while someone else is signed in, calls still arriving when their maker is disabled or demoted, and two head coaches demoting each other at once, 100 times.
- A real SMTP relay that hung on one runner while Remind was pressed, and addresses with apostrophes, accents and stray dots.
- Data that the very first release saved, a log cut short, a data folder behind a link, and a second server on the same folder.
- 186 runners, 1,000 pairs on the shelf and 2,000 ended chains. The slowest query that I timed took 43 ms.

I couldn't try README.md's `stet deploy docker` or out/backup, or the `--verify` part of its release, since they need tools that weren't installed. The release itself passed.

### The bug

**The handover's checklist shows a pair going the wrong way if both people's names are in Arabic or Hebrew script.**

- *Input:* Layla, whose name is entered as `ليلى حسن`, needs a 10 and has a 9. Omar, entered as `عمر خالد`, needs a 9 and has an 8. Cy needs an 8 and has a 7. Sam offers a 10, all three agree, and a coach presses Hand over.
- *Right answer:* in the row for the 9, the arrow points from Layla to Omar, as every other row's points from the giver to the taker. The coach hands the shoes out by this list, and a handover can't be undone.
- *What it did:* Chromium drew Omar's name on the left, then an arrow pointing right, then Layla's. So the list sends both the 10 and the 9 to Layla, has Omar give up both the 9 and the 8, and gives him nothing. A donor and a runner with Hebrew names were swapped in the same way. Rows with one such name were right, and so was the chain that's saved. The page's text is in the right order, so it only shows in a picture.

### For the owner to decide

I saw each of these on the built server.

- **A head coach's invitations outlive them.** One invited a second address of their own as a head coach, and was then disabled. The link still worked, and made them a head coach again. Until it's used, it can be withdrawn on People, but nothing there says who sent it.
- **A coach's removal is recorded as the runner's own doing.** Kim removed Fay, who had agreed, and the history's reason was "Fay left the line". NOTES.md's rule 11 says that the reason is true, and this is only loosely so. Fay is given no reason, and her only email was "Your handover is off", since a time had been set.
- **The coach who planned a handover isn't emailed when it's called off.** Lee set the time, and Kim then removed a runner. The runners were told, and Lee wasn't.
- **A pair can sit on the shelf beside the runner who needs it, and coaches aren't shown why.** Kim went on without Bo, who hadn't answered, and handed over, which shelved the 9 that he needs. Line shows him as "Waiting" for a 9, above a 9 that "nobody can take yet". Only Bo can undo that. He gets no email, and his screen calls it a pair "that you've passed on".
- **Coaches can't tell two runners with one name apart,** except by their order in the chain. "Go on without…" listed "Alex Kim" twice. Nobody can change a name once its account is in use.
