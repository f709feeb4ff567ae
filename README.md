# Spikes Down the Line

A school track team's shoe exchange. Runners list the size that they need, the kinds that they could use and the spikes that they've outgrown. When someone offers a spare pair, the app finds the longest chain in which each runner takes a larger pair that suits them and frees a smaller one. Every runner agrees to their step, with a reminder from a coach if they need one, and a coach hands all the pairs over at once. Only coaches see who has asked for shoes.

NOTES.md has the rules, and what each kind of person may see and do.

## Starting it

    ADMIN_EMAIL=you@example.com ADMIN_PASSWORD=a-long-password stet run --watch

Open http://127.0.0.1:8081 and sign in with those, as the head coach. Anyone can then join, and waits for a coach to let them in as a runner or a supporter. Coaches can also invite people. `stet run` prints the mail, with its codes and links. The server starts with no settings too, but then there's no coach to let anyone in.

Head coaches can demote or disable each other, which withdraws every unaccepted invitation to be a coach or a head coach. Other invitations stay, and so do accepted accounts. So if the one who's removed already has a second account, it keeps its role: look through People for coaches whom you don't know. Look there too for any invitation that was left when an earlier release removed a head coach, since updating withdraws none.

    stet test               # needs Node 22.15 or later, and Chromium
    stet test --scripts     # also runs the built server, and needs Python 3
    stet prove

## What's proved and what's tested

### Proved of every change

These hold for every change that the server saves, including any kind that's added later.

**Handovers**
- Each runner has said yes, gets the size that they asked for in a kind that suits them, and gives up only the pair that they listed.
- A handover happens all at once. It meets every request in the chain, uses up the spare pair, and shelves the last pair with its kind. That a crash saves all of that or none is only tested.
- A pair with no donor gets onto the shelf only by being left over from a handover.
- Only a coach plans or confirms a handover, and its time is never cleared once it's set.

**Who gets a pair**
- A new chain is the longest that the free runners allow, with each taking a pair that suits them. A tie goes to the longest wait at the first step that differs.
- An older spare pair chooses its chain before a newer one.
- No pair sits on the shelf while a free runner whom it suits could take it.
- Those three rules have three exceptions, which are proved too. A new chain never offers a runner their own spare pair, never offers them a pair that they've said no to, and never includes them if a coach has left them out of that spare pair's chains.
- When a coach goes on without a runner, the chain that the same spare pair then starts doesn't have them in it.
- Nobody backdates a request or a pair. Waits go by the server's clock, and two that began in the same millisecond may go in either order.

**Chains**
- An open chain still matches its runners' requests, and its spare pair is still on offer.
- No runner or spare pair is in two open chains.
- A chain's steps never change, and one that has ended stays as it is.
- Nobody agrees for someone else, and no yes is dropped.
- Only a chain's runners, its donor or a coach can call it off, and the reason that's recorded is true.
- Only a coach records a reminder, and only for an open chain that awaits an answer. It changes nothing else about that chain, and a new chain has none.

**Requests and spare pairs**
- Nobody changes the size, the ticks or the pair in someone else's request, or saves a request in their name.
- Only a spare pair's kind can be edited, only by a coach, and only while it's in no open chain.

### Proved of particular actions and answers

- A pair suits a runner just when they've ticked its kind, or all four if it's "Not sure".
- A valid request, change of request, offer, yes, no, handover or change of a shelved pair's kind is accepted, and recorded as it was given. Withdrawing one's own request or pair is accepted too. This assumes that the call doesn't crash.
- A runner who changes only their ticks leaves their chain as it was, if the pair that they'd take still suits them.
- A handover leaves everyone else's request, and every other spare pair, as it was.
- A runner who changes their request keeps their own noes, and stays out of any chains that a coach has left them out of. Setting a shelved pair's kind undoes neither, for anyone.
- Remind is accepted just when a coach asks, and the chain is open and awaits an answer. It then asks for a reminder for exactly the runners who haven't agreed, and changes no request, spare pair or other chain. A refused one records nothing and asks for no reminder.
- The last check before a reminder goes passes only if that runner's step still awaits their answer. They may still answer while the email is on its way.
- When Remind was last pressed is shown only to coaches, and only while the chain is open.
- A chain that's shown to anyone but a coach has no other person's name or id, and describes only the pairs that its reader handles.
- Nothing that someone other than a coach can look up depends on another person's name, even in a refusal. That covers today's six queries, and a new one has to be added to src/privacy.stet.

### Where the proofs stop

- **They take the store on trust,** both its code and the role that it gives for a caller.
- **They begin from an empty store.** On data that another release saved, the server won't start unless every open chain matches its requests and its spare pair, and shares neither with another. It doesn't look there for a pair that's on the shelf though someone could take it. The next change to a request or a pair would start that pair's chain. A chain in which an earlier release offered a runner their own spare pair stays open.
- **They go by the noes that are on record,** and by whom a coach is recorded as having left out. It's only tested that nobody is put on that record wrongly, that a no to a runner's old pair still counts after they edit its description, and that no other action undoes a no, apart from reconsidering or leaving the line.
- **Two rules are checked as the server runs, and not proved.** Each pair in a chain comes from the step before, and is larger than the one that's passed on. And a no isn't carried over to a pair in another size.

### Only tested

- All the mail: that it's sent, when, in what words, that no other goes with it, and that a reminder's last check is made. The hourly limit goes by the server's clock, and is also tested with crashes and a relay that fails.
- That the emails about handovers keep their order and say what changed, that an email is tried for as long as it's true, and that one person's refused mail delays nobody else's. Those are tested with generated refusals, outages and restarts. The order is the one in which the relay takes them, and the app can't control what it does next.
- Which way the rows of a handover's checklist are drawn, which is measured in Chromium with generated names.
- The screens, and the code between them and the proved actions, which also refuses a press from a screen that's out of date.
- The totals, the forecasts, and the count of who has waited longer.
- Who may manage accounts, and that someone who is disabled or changes role loses their request or their offers.
- That removing a head coach withdraws the invitations to be a coach, and no others. That's also tested with generated changes to accounts, and with an invitation that's sent at the same moment.
- That nothing else, such as an id, an email address or the reply to an action, gives away who has asked for a pair. These tests play a scene with two different people, and compare what outsiders are sent. They don't compare timing or mail.
- Opening data from before there were kinds, reminders or an outbox.

Generated seasons also compare the whole server, and its mail, with plain models.

The app can't hide who turns up at a handover, or a name that someone writes in a pair's description or a handover's place.

## Finding your way

- src/matching.stet finds chains, and src/records.stet has the rows that are saved.
- src/state.stet has the tables. Its parts are rules.stet, access.stet, showing.stet, lookups.stet, totals.stet and those in changes/. The tables are private to that module. They aren't `Private` rows, since those leave a row's owner public, and here that's the secret.
- src/promises.stet and src/validity.stet, also parts of it, state what's proved of every change. src/privacy.stet has the proof about names, and src/proofs/ has lemmas. None of them runs.
- src/news.stet words the mail about chains, and sends the kinds that have an hourly limit, which src/changes/quiet_hours.stet keeps track of. src/handover_mail.stet sends the rest in order, from each person's outbox in src/changes/outbox.stet.
- The other files in src/ export what the screens in site/src/ call. share/ is for both sides.
- test/ has the scripts that run the built server. test/data/ has small stores that the last releases without kinds, without reminders and without an outbox saved.

The page uses Stet's look, data tables, dialogs, menus, toasts, avatars, icons and relative times. A size is a plain select and not a combobox, since there are only 31 and a phone's own picker suits them. So is a kind, and a runner's ticks are four checkboxes and not a MultiSelect, so that they're all in view. The history is a list that unfolds and not a data table, since each row opens into a drawing.

## Putting it online
Stet's pages are experimental, and `stet doc KNOWN.pages` lists their known bugs.

For a hosting service, run `stet release --verify --target x86_64-linux-gnu` and then `stet deploy docker`, which adds a Dockerfile and out/backup. Ship everything in out/, and give it these settings. `stet doc DEPLOY BACKUPS` has the rest.
- HOST=0.0.0.0 serves other machines, and PORT is 8080 by default. HOSTS lists the names that people call it by, separated by commas, such as notes.example.com or a router's nas.lan or nas.fritz.box. The server refuses any other, apart from an address or a local name such as localhost.
- STET_BEHIND_PROXY=https says that a proxy in front of it handles TLS. With no proxy, as on a local network, set it to `none`. Passwords and cookies then travel unencrypted.
- DATA is the folder that it saves in, which has to be on a disk that lasts. After the first start, set DATA_THERE=1, so that it won't start empty if that disk is missing. Back it up with `out/backup --from FOLDER --to NEW_FOLDER`, and never with cp.
- ADMIN_EMAIL and ADMIN_PASSWORD add a head coach. Use an address that's yours, since its mail can reset the password. Starting with a new address adds another head coach and keeps the old ones, which is the way back in if none of them can sign in.
- SMTP is the mail relay's HOST:PORT, and SMTP_LOGIN is user:password@HOST if it needs a login. MAIL_FROM is the sender's address, and SITE_URL is where a mail's links lead.
