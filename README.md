# Honest Brigade

A roster for a volunteer fire brigade, in which nobody has a reason to overstate. Members privately mark each day and night shift as free, possible in a pinch or impossible, by hand or with a usual week, and can say up to a year ahead when they're away. The captain lists the truck's seats and who is qualified for each, and sees the shifts that have no crew and which skills they lack, but no names. Members who could fill a gap get a private request, which they can decline unseen. A captain can also appeal for a short shift, which reaches those who could help and have left it blank.

## Starting it

    ADMIN_EMAIL=captain@example.com ADMIN_PASSWORD='choose a long one' stet run

Open http://127.0.0.1:8080 and sign in with those. Under Brigade, choose the time zone and invite people. `stet run` prints their mail, with its link. Then list the seats under Truck. The server starts without those two settings too, but has no accounts until it's given them.

`stet test` runs the tests, which need Node 22.15 or later and Chromium. `stet prove` checks the proofs.

## What's proved
A member's *mark* for a shift is "impossible" if they're away, or else their hand mark, or else their usual one, if that's "impossible" or their usual week lasts that long. Someone is *available* for a shift if that mark is "free", or if they accepted a request and aren't away. A shift is *open* if it isn't over, and is in this week or the next three. It's *blank* if the member has no mark for it. A member's *inbox* is what the Requests screen shows, and a *spell* is a run of dates away.

**The board**
- It has every shift of its week. It calls one that isn't over covered exactly when the truck has seats, and each place can be given a different qualified person who is available.
- The empty places that it shows are those of a largest possible crew, in which no seat could have more people unless an earlier one had fewer. So a short shift always lacks a named skill, if the truck has seats.
- It says no more of who is available than its empty places do. Two brigades with the same truck, settings, appeals and gaps are sent the same board.

**Marks and requests**
- A member's inbox has a request exactly when the shift is open, their mark is "in a pinch", they haven't replied, and they would fill one more place. It names just those of their seats that would help. Apart from the appeals below, nothing else is waiting there. So it's never for a shift that they marked impossible, or for one that's covered.
- Any mark for an open shift is saved as a hand mark, unless its member is away then, when it's refused. A member's week shows their marks, and only the hand mark of a shift that's over. Any request can be accepted or declined, and nobody can accept without one. A refusal can be reconsidered.
- A mark or a reply changes none of that member's other shifts. A reply never changes a mark, such as "impossible", and a mark never accepts or declines for them. "Copy last week" and "Mark the rest" never change a shift that has a mark of any kind.
- Nobody has a request or an appeal for a shift that's impossible in their usual week, however old that is, unless they've given it another mark by hand. Nor does such a shift bring the 16:00 mail, or take "I can come".
- The 16:00 mail is due if its member opted in, and a request or an appeal is waiting for a shift in the next three days. It's never due if they didn't opt in, or nothing is waiting. That a later shift brings no mail is only tested.
- Friday's mail is due exactly when its member opted in, it's Friday, and next week has a blank.
- Each mail is checked again just before it's sent, and goes only if it's still due.

**Appeals**
- A captain's appeal is taken exactly when the shift is open and short, and the truck has seats. Ending one always works. Neither changes anything else that's saved, such as a mark, the log or another shift's appeal, and the shift is still short once it's made.
- The board shows an appeal exactly when its shift has one and is short.
- A member's inbox has an appeal exactly when the shift is open and has one, they've left it blank, and they would fill one more place. It names just those of their seats that would help. A request says that the captain has appealed exactly when its shift has an appeal.
- Nobody is shown one for a shift that's covered or over, or that they marked impossible, are away for, have declined or are already counted for.
- "I can come" is taken exactly when the member is shown that appeal. It marks the shift free by hand, and changes none of their other shifts.
- "Copy last week" never fills a shift from an "I can come". Choosing any mark for that shift makes it an ordinary hand mark.

**Usual weeks and dates away**
- Nobody is counted or asked on their dates away. A shift away is in none of their inbox's lists, and they can't reply about it.
- A usual week never counts for a shift that has a hand mark or a reply. Its "free" and "in a pinch" never count after its end, and its "impossible" does. Changing, renewing or clearing it changes no hand mark or reply.
- A change to a usual week sets just the shift that was named, and "Still right" keeps every mark. After either, it runs through the Sunday of the eighth week, if it has any marks.
- A spell is taken exactly when its dates are in order and from today to 365 days after it, its member has fewer than 20 that aren't over, and it ends no more acceptances than the form told them.
- Adding a spell makes its member away on just those dates, and backs them out of the open shifts that they had accepted then. Every other hand mark and reply is kept.
- Cancelling a spell keeps the member's other spells, and their hand marks and refusals, and brings back no acceptance. That it keeps their acceptances of other dates isn't proved.

**Privacy**
- The board and a member's inbox never show *why* someone else is or isn't available. A refusal, "impossible" and "in a pinch" all look like a blank, an acceptance and "I can come" look like "free", and a usual week or dates away look like hand marks. The same goes for whatever the app says to a reply, an appeal or "I can come".
- Those proofs, in src/secrecy.stet, say nothing of timing. Nor do they hide *whether* someone is available, which can sometimes be worked out: see "What isn't hidden".
- Every other call can read only its caller's own marks, replies, usual week and spells. It can't count other people's or test a guess about them, and the warnings read none. The jobs that mail reminders and delete old spells may read anyone's, and so may the rules that check each change.
- If a full crew is possible, but not without a certain member, one of that member's seats has a warning on their Privacy screen, and one is marked on the Truck screen.
- Within a group of people, a seat is found to have nobody to spare exactly when someone is qualified for it, and losing any one of those who are would leave one more place empty.
- A call can read only its caller's own notices.
- When a change is checked for notices, a member gets one for each seat on which they're newly "Easy to guess", if they've joined and didn't make the change. It has the time and the seat's name. That every such change is checked, against how things stood just before it, is only tested.

**People**
- A removal deletes that member's marks, replies, usual week and spells, and changes nobody else's mark for any shift.
- Each invitation and withdrawal adds a line to the log, and so does each removal, return or change of role that alters the account. A return or a role that alters nothing adds none. The compiler checks that nothing else invites someone, brings them back or sets a role, apart from ADMIN_EMAIL.
- Removing a captain, or making them a member, leaves no unused invitation on record as theirs or as every captain's, and keeps all the others. If the page says whom its question named, no other is ended. That an invitation is recorded as it's sent, and that its account and link go with its record, is only tested. That every recorded sender is still a captain is checked on every change.

**Every change that the server makes, including by code that's added later**
- None can write someone else's mark or reply, or one for a shift that's over, or accept a shift that isn't marked "in a pinch". None can delete a mark or a reply, unless it's old or its member has left. That they've left is checked on every call.
- None can change someone else's usual week or spells, except to delete a leaver's, or an old spell.
- None can edit a notice, and only its member can remove it.
- Only a captain can make an appeal, or remove one that isn't old.
- Only a captain can change the truck, the settings or someone else's name, and only a member decides whether they're mailed.
- Every change to the truck adds a line to the log, with the name that its captain has then. No line is ever edited or removed, so members always read the same time, name and words.
- None gives a seat to someone who has left. Removing someone or withdrawing their invitation takes them off every seat, and the compiler checks that nothing else disables or removes an account. That nobody who has left is qualified follows from those, and is also checked on every change.

*Old* means from before last week. These rules take that date from the code that does the deleting, so it's only tested that nothing goes sooner.

**Where the proofs stop.** They trust Stet's store and accounts, and take the signed-in user and the present shift as given. They say nothing of a call that panics, or of the last weeks of the year 9999, where the calendar ends. The rules are about changes, and not about rows that an earlier release saved.

## What's only tested
- That nothing which is sent names who is available, or who is in a crew. src/privacy.tests plays scenes with and without each secret, and compares what others are sent by every route.
- That the server's log says nothing of marks, usual weeks, spells, replies or dismissals, that the log on the Privacy screen says nothing of them, and that nothing sent to anyone else shows a dismissal.
- Who counts as a stand-in on each screen, and that a warning is put on the right seats and no others. src/warnings.tests compares both screens' warnings with a slow model, on generated brigades.
- That a member is shown a notice for each new warning and for nothing else, newest first, and can dismiss it. src/notices.tests compares them with the Privacy screens before and after generated changes.
- That the answers of someone whom an earlier release removed are deleted as the server starts.
- The Privacy screen's list of people, and that no member is sent anyone else's address.
- That the log shows every line, what a line says of its change, that a repeated removal adds none, and the note that gives a captain's new name. Signing an earlier release's lines has a test, but that the server does so as it starts was only tried by hand.
- Which shift it is now, which week is shown, that a member's week has all of its shifts, what "Copy last week" and "Mark the rest" put in the blanks, an inbox's order, that it has just one card for a shift, and its lists of accepted and declined shifts.
- Which marks "My week" calls usual or away, the list of spells, that cancelling one removes it, and the number of acceptances that the form gives. src/model.tests compares a member's weeks, inbox and spells, and the board and its appeals, with a slow model after generated steps.
- The reason that's given when an appeal or "I can come" is refused, and that the second doesn't tell a member of an appeal that they aren't shown.
- When and where mail goes: that an appeal sends none of its own, that it catches up until 22:00, that no kind goes twice in a day, and that none goes to a leaver. If the server dies just as the relay takes a mail, it's sent again with the same Message-ID, and most mailboxes hide the copy.
- That nobody joins by a former captain's invitation, including one from before the upgrade. src/invitations.tests follows the links through generated changes to the people.
- That for a second after anything under Requests moves, no click answers for another shift, and that each confirmation names its shift. src/pressing.tests clicks on generated screens in Chromium.
- That no mark, request or appeal moves the days on "My week" or "Usual week", and that a press on a mark counts at once. src/still_days.tests measures the buttons in Chromium after generated steps, as the page is scrolled, and at widths from 320 pixels, with a mouse and with a touch screen.
- That seats' names differ, leaving out the characters that show nothing. src/truck.tests tries each of those.
- Who may see the board, deleting old answers, spells and appeals, accounts, and everything on the page.
- Two people acting at once, lost replies, crashes, and a brigade of 100 with the largest truck.
- That no call gets a 500, by a search of generated calls. That search can't make people/withdraw, reset/set_password or truck/add_usual_seats succeed, so those have only scenes. So does a leaver's being shut out, since the access test finds no id to try for one.

## What isn't hidden
A gap is made of marks, so it says something about them. "No driver" means that no driver is available. A captain can also read one member's whole week, by taking them off a seat and comparing the board before and after, sometimes without giving them a warning or a notice. The app doesn't stop that. So every member can read the log of changes to the truck and the people, and their Privacy screen says "Easy to guess" of a seat that has nobody to spare. If a captain's change brings that about, they also get a notice, which stays until they dismiss it. NOTES.md says just when.

A gap can still hint at someone who has no warning. If Driver is the first seat and has nobody in it, then no driver is available, however many there are. A gap can also show that someone *is* available. If a seat's places are all filled, then that many of its people are.

A request or an appeal is a hint too, and any member can get requests by marking shifts "in a pinch". With two drivers, each can tell just when the other is available. The Privacy screen says so, but "Easy to guess" is only about what a captain can tell.

The log and the warnings take each account for a different person. A captain can invite a second address of their own, under any name, to take away someone's warning or to sign a change as someone else. Members see that invitation in the log, and the account in their list of people, but the app can't know that two accounts are one person.

Whoever runs the server can read the answers, usual weeks, spells and notices in its files and backups, even for a while after they're deleted. So it's best if that isn't the captain. The server's log says who signed in and whose account was changed, but not who marked or replied. With no mail relay it also has each mail, including reminders and the links that set passwords. A proxy's own log can show which address sent a reply or "I can come", or changed a usual week or a spell. Whoever handles the mail can tell from Friday's that its member has a blank, and from the other that they could help with a shift and haven't said no.

## Other limits
"Send the invitation again", from a screen that's behind, undoes another captain's withdrawal. It invites that person afresh, with the role that the screen showed, and only the log says that the first had been withdrawn.

A member's marks, requests and appeals never move the days on "My week" or "Usual week". These still can:
- Being given a first seat or losing the last, since "My week" has a note for those who have none. A change of role rewords that note.
- Adding or cancelling dates away in another tab, or a spell's ending, if the line about them then wraps differently.
- The start of a day at 06:00, since a narrow window leaves out the days that are over. On a Monday, "This week" also becomes the next one.
- A new name for the brigade, if it wraps differently in a phone's top bar.

The spaces above the days keep their size, so with much enlarged text what's in one may have to be scrolled. The "Mark the rest" menu lies over the days while it's open, and on a touch screen a tap outside it only closes it. A passing message at the foot of the window, such as the one after "Still right", can lie over them too.

## Finding your way
- src/state.stet has the saved data and its rules. Only its part src/saved_answers.stet reads and writes answers, src/saved_plans.stet does so for usual weeks and spells, and src/saved_notices.stet for notices. src/access.stet says who may read them.
- `State.answer_of` chooses between dates away, a hand mark and the usual week. src/away.stet, src/marks.stet and src/usual.stet have the exports for each.
- src/matching.stet seats people, src/cover.stet turns that into a shift's cover, and src/requests.stet asks those who could help, including for the appeals that src/appeals.stet makes and ends. src/warnings.stet finds the seats with nobody to spare, and the warnings that a change has brought about.
- src/people.stet changes accounts, and src/invitations.stet keeps track of who sent each unused invitation.
- src/crews.stet, src/secrecy.stet and the files that end in _proof.stet are only for the prover.
- site/src/ has a file for each screen, and share/shifts.stet has the calendar that both sides use.

The page uses Stet's look, data_table, sortable, dialog, menus, toasts, combobox, avatar and icons. The week grids aren't data tables, since they're calendars that are never sorted and have their own layout on a phone. The weeks are links and not tabs, so that each has an address. Qualifications are ticks and not a MultiSelect, so that a captain sees everyone's at once. The log and the notices have exact times and not relative_time, since they're evidence. The Privacy screen's people aren't a data table, since they're only names with badges, which flow into columns so that the log stays within reach. Nor are the spells away, since each is one line in order of date.

## Putting it online
Stet's pages are experimental, and `stet doc KNOWN.pages` lists their known bugs.

For a hosting service, run `stet release --verify --target x86_64-linux-gnu` and then `stet deploy docker`, which adds a Dockerfile and out/backup. Ship everything in out/, and give it these settings. `stet doc DEPLOY BACKUPS` has the rest. Back up before an upgrade, since a release that doesn't save who sent an invitation won't start on this one's data.
- HOST=0.0.0.0 serves other machines, and PORT is 8080 by default. HOSTS lists the names that people call it by, separated by commas, such as notes.example.com or a router's nas.lan or nas.fritz.box. The server refuses any other, apart from an address or a local name such as localhost.
- STET_BEHIND_PROXY=https says that a proxy in front of it handles TLS. With no proxy, as on a local network, set it to `none`. Passwords and cookies then travel unencrypted.
- DATA is the folder that it saves in, which has to be on a disk that lasts. After the first start, set DATA_THERE=1, so that it won't start empty if that disk is missing. Back it up with `out/backup --from FOLDER --to NEW_FOLDER`, and never with cp.
- ADMIN_EMAIL and ADMIN_PASSWORD add a captain. Use an address that's theirs, since its mail can reset the password. If no captain can sign in, a new address adds another.
- SMTP is the mail relay's HOST:PORT, and SMTP_LOGIN is user:password@HOST if it needs a login. MAIL_FROM is the sender's address, and SITE_URL is where a mail's links lead.
