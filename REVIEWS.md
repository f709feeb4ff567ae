# Reviews

## 2027-01-09, of 3d6de6a

I found two bugs. Both are in the mail, and both need a relay that fails for a while. I found none in the chains, in who may see or do what, or on the screens.

### What I tried

- 5,000 random actions on the built server, checked against a brute-force model of NOTES.md. They had 79 handovers that two coaches confirmed at once, ten kills and restarts, and every page of the history.
- A real SMTP relay that deferred or refused some runners among good ones, and simulated outages of an hour to three days.
- A visitor, a supporter and a runner making a coach's calls. Joining or inviting with an address that's taken, invited or in other capitals, odd names, and an ADMIN_EMAIL that's already a member's.
- On the screens: double presses, a chain that's replaced while a question about it is open, far-off dates, another time zone across a change of the clocks, and a 320 px phone.

### Bugs, worst first

In both, Ann needs a 10 and has a 9, Bo needs a 9 and has an 8, and Cy needs an 8. Sam is a supporter and Kim is a coach.

**1. "Your handover is off" can arrive after the news of the next handover, which is on.**

- *Input:* Sam's 10 has started the chain Ann, Bo and Cy, and Kim has set its handover for Friday. Ann edits her pair's note, which replaces the chain. For the next ten seconds the relay answers `451 4.7.1 Try again later`, and then it works. Ten seconds after that, Kim sets the new chain's handover for Friday.
- *Right answer:* nobody's latest email says that their handover is off while it's on. The emails name no chain and no time, so their order is all that a reader has to go by. One runner who believes the last one and stays home stops the handover for everyone.
- *What it did:* the built server sent "Your handover has a new time" to all four at 20 s, and "Your handover is off" to Bo, Cy and Sam at 300 s. Nothing followed it, and Friday's handover stood. In a scene with the relay down for an hour, and Cy saying no instead, Ann and Bo also got the two in that order.

**2. A runner is never told of their step if their mailbox was full at that moment, or the relay was down for three days.**

- *Input:* Ann is in line, and Sam offers a 10. The relay answers her address once with `552 5.2.2 Mailbox full`, and takes her mail from then on. Or else the relay is down for 76 hours from the offer, and then comes back.
- *Right answer:* she's emailed once mail can be sent again. NOTES.md's second rule under Mail says "So long as mail can be sent, a runner whose step has gone unanswered for an hour has been emailed since it was proposed", and it also says that an email that the relay turned down doesn't count.
- *What it did:* her step stayed open, and she got no email: none in the 24 hours after a 552, and none in the 48 hours after the outage (both in scenes). After an outage of 70 hours she did get one. On the built server, the runner with the full mailbox had none after eleven minutes and a restart, while those refused with 451, 550 or 554 had theirs after five. Only the server's log says so. Coaches see her as "Deciding", and may go on without her. Pressing Remind does reach her.

### For the owner to decide

NOTES.md or README.md allows each of these, and I saw each on the built server.

- **Remind sends nothing at first to a runner who was emailed in the last hour,** though the ticket says "straight away". This is NOTES.md's open question.
- **Editing a note undoes a chain that's ready.** With three yeses and a time set, Ann changed only her pair's note. The same three runners were asked again, and the time was gone. Her form does warn her.
- **A runner can undo a coach's going on without them.** Kim went on without Ann, which left Sam's pair on the shelf. Ann pressed Reconsider, and at once the same chain was waiting for her again.
- **A no can follow the wrong pair.** Bo said no to Ann's 9. When she replaced it with another 9 of another kind, he wasn't offered that. When she took her pair off and listed the first one again, he was asked again about the pair that he'd refused.
- **A name in a handover's place is shown to the donor.** With "Ann's locker" as the place, Sam learns that Ann has asked for shoes. The form doesn't warn the coach of that.
