# Notes

## Rules that always hold

### Chains

1. Nobody gives up a pair without receiving one in the size that they asked for. No open chain has a runner take a pair that doesn't suit them. A pair suits a runner who has ticked its kind, and a "Not sure" pair suits only one who has ticked all four.
2. Every runner in a chain moves up: the pair that they pass on is smaller than the one that they take. Someone who has no pair can only come last.
3. A spare pair starts the longest chain that the free runners allow, in which each takes a pair that suits them. Of equally long chains, it starts the one whose runner has waited longest at the first step where they differ.
4. A chain completes only if every runner in it has agreed. Nobody can agree for someone else, or drop a yes from a chain.
5. Only a coach confirms a handover.
6. A chain completes all at once. Every request in it is met and its spare pair is used up, or nothing changes.
7. No runner and no pair is in two open chains.
8. A chain's steps never change, so what a runner agreed to is what happens. One that has ended stays as it ended.
9. Nobody jumps the line, or changes what another runner asked for. A spare pair is never backdated. Only its kind can be edited, only by a coach, and only while it's on the shelf.
10. No spare pair sits on the shelf while a free runner whom it suits could take it, unless they offered it, they've said no to it or a coach has left them out of its chains.
11. Only a chain's runners, its donor or a coach can call it off, and the reason that it shows is true.
12. No new chain asks a runner to take a spare pair that they offered, even after they reconsider or rejoin. That pair starts the best chain that begins with someone else, in which its donor may still come later.
13. Once a handover's time is set, it can be changed but never cleared.
14. Only a coach can send a reminder. Reminding changes no chain's steps, yeses or handover time, and nobody's place in line.

### Mail

1. Whatever anyone does, nobody is sent "There's a pair of spikes for you" twice within an hour, or "A chain is ready for its handover" twice within an hour.
2. So long as mail can be sent, a runner whose step has gone unanswered for an hour has been emailed since it was proposed.
3. A reminder goes only to a runner whose step still awaits their answer.
4. Nobody gets the emails about their handovers out of order, through any failure or restart. Those are the ones whose subject begins "Your handover".

### Who may see and do what

A head coach who is disabled or demoted can't become a coach again by an invitation that was already out.

Only coaches learn who has asked for a pair. Everyone who's let in sees sizes, and the kinds that are wanted in each, as soon as they're listed. A pair's kind is part of its description, and a runner's ticks are part of their request.

| Person | Sees | Does |
|-|-|-|
| Visitor | The sign-in page | Joins |
| Newcomer | Their own name | Waits for a coach to let them in |
| Supporter | The team's totals, the sizes and kinds that are wanted, their own offers, and the sizes, answers and handover time of the chains that those started | Offers a spare pair, and takes it back |
| Runner | The same, and their own request, place in line and chains. They see the description of the pair that they'd take, and only the sizes of the others | The same. Lists, changes or withdraws one request, and says yes or no to their own step |
| Coach | Everything, with names | Offers a pair, lets people in as runners or supporters, disables them, sets a handover's time, reminds the runners who haven't answered, goes on without a runner, removes a request or a spare pair, sets the kind of a pair on the shelf, and confirms handovers |
| Head coach | The same as a coach | The same, and appoints or removes coaches |

## Other rules

- Sizes are US unisex, from 1 to 16 in halves, and have to match exactly.
- A pair is Sprint, Distance, Jumps, All-round or "Not sure", which is what its form begins with. A runner ticks at least one of the four kinds, and their form begins with none ticked. All-round is a kind like any other, and an outgrown pair may be of any kind.
- A chain is looked for whenever something changes, so a pair that nobody needs today waits on the shelf for someone who does. If several pairs could start one, the pair that was offered first goes first.
- The offer form forecasts the chain that this person's pair would start, by its size and kind. If it would wait, and their pair of another kind wouldn't, the form says that its kind is the reason.
- The list of wanted sizes is the same for everyone, and counts its reader too. A size's row has each kind that a free runner of that size has ticked, with the length of the chain that it would start. Rows go by their longest chain, then by how many are waiting, and then from the smallest size up.
- A runner's count of those who have waited longer has the free runners who need their size and share one of their ticks.
- A runner in an open chain isn't free for another, even a longer one. Someone who lists a request later doesn't join an open chain.
- Everyone is asked again for a new chain, even if their own step looks the same.
- If a chain's last runner has a pair, it goes on the team's shelf with its kind, and can start another chain.
- When a coach sets a shelved pair's kind, it keeps its donor, its turn and every no, and starts a chain at once if it can. That's refused if its kind isn't the one that the coach's screen showed. An ended chain shows the kinds that its pairs had at the time.
- Changing a request keeps the runner's place in line, and withdrawing it doesn't.
- A runner can say no until the handover, even after saying yes. That calls the chain off, everyone keeps their place, and the app looks again.
- A runner isn't offered a pair again once they've said no to it, or a coach has gone on without them, unless they ask to reconsider. Until then, a runner whom a coach has gone on without is also left out of every chain that the same spare pair starts.
- A no lasts while the request stands and the pair stays listed in the same size. So someone who leaves the line and rejoins is offered pairs afresh, even in a chain that a coach had left them out of. A pair that's taken off and listed again, or whose size is changed, counts as another pair. One that replaces it in the same size doesn't, whatever its kind.
- Changing or withdrawing a request, or taking back a pair, calls off the chain that it's in. But a runner who changes only their ticks keeps their chain, with its yeses and its time, if the pair that they'd take still suits them, and nobody is emailed.
- A chain has no deadline. If a runner doesn't answer, a coach can remind them. If they don't answer or turn up, a coach can go on without them, and if a donor doesn't, a coach can withdraw their pair.
- Remind emails each runner of an open chain who hasn't agreed, even one who is also its donor. It's refused, with the reason, if the chain has ended or everyone has agreed, and then sends and records nothing. Reminders never start by themselves.
- An open chain shows coaches, and nobody else, when Remind was last pressed, even if its emails are still waiting. The history doesn't show that, and a new chain begins with no reminder.
- Each row of a handover's checklist has the giver on the left and the taker on the right, whatever their names hold. Each name reads in the direction of its own script.
- A handover's time is optional, and can't be set in the past.
- Someone who is disabled loses their request and their offers. Someone who stops being a runner loses their request, and one that's still on its way is refused.
- Coaches can withdraw an invitation until it's accepted, which ends its link and frees the address. Only a head coach can withdraw one to be a coach.
- Disabling a head coach who has accepted, or giving them another role, withdraws every unaccepted invitation to be a coach or a head coach, whoever sent it. The question that confirms the change says so. Enabling them brings none back.
- Runners get an email when they have a step to answer, and coaches when everyone has agreed. A chain's runners and its donor get one when its handover is planned or changed, or if it's called off before its time. A change of only the place is announced as "Your handover has a new place", and a first plan or any change of time as "Your handover has a new time". No email names the time or the place.
- Every email about a chain is tried for as long as it's still true, whatever the relay answered and however long it was down, apart from "Your handover is off". Once the relay takes someone's mail again, what's waiting reaches them within an hour, unless the hourly limit holds it. One person's refused mail delays nobody else's.
- An email about a handover waits until that person's earlier ones have been sent, dropped or given up. It doesn't wait for any other kind. The news of a plan is dropped if its chain ends before it can be sent. If it's unknown whether one went, it goes again, before the next.
- "Your handover is off" is given up when a try fails three days after its first failure. While it waits behind another email, that one's failures count as its own.
- A reminder is the email about a step to answer, with one more line: "Your coach is waiting for your answer." It's dropped if the runner answers or the chain ends before it can be sent.
- The emails about a step to answer and a chain that's ready are limited, each separately for each person. One goes at once, unless that person was sent it less than an hour ago, and then it's held. When the hour is up, one email goes in place of all that were held, and starts another hour. None goes unless one of those steps still awaits their answer, or one of those chains is still ready and they're still a coach.
- A reminder counts as an email about a step to answer, so it's held like one, and starts an hour like one. The email that goes in place of those that were held has the added line only if one of them was a reminder of the step that now awaits an answer.
- The hour runs from when the relay took the email, and a restart neither ends it nor loses what's held. An email that the relay turned down doesn't count. If a crash or a lost reply leaves it unknown whether one went, it counts, and is held to go again 61 minutes later.
- No action is refused or delayed to limit mail, and the history keeps every chain.
