# Honest Brigade

This is a roster for a volunteer fire brigade, in which nobody has a reason to overstate when they're free. Members privately mark each day and night shift as free, in a pinch or impossible. The captain lists the truck's seats and who is qualified for each, and then sees which shifts have no crew and which skills they lack, but no names.

A member who could fill a gap in a pinch gets a private *request*, which they can decline unseen. A captain can also make an *appeal*, which reaches those who could help and have left the shift blank. Members can opt in to a mail at 16:00 when they're being asked, and to one on Friday if next week needs marking.

A shift is *open* for marking if it isn't over, and is in this week or the next three. Members can mark by hand or set a usual week, and a shift with no mark of any kind is *blank*. They can also have up to 20 *spells* of dates away that aren't over, from today to 365 days ahead. NOTES.md has the exact rules.

## Trying it
Start the server from this folder, and wait until it prints "ready 8080". The two settings add the first captain, and without them there are no accounts.

    ADMIN_EMAIL=captain@example.com ADMIN_PASSWORD='choose a long one' stet run

1. Open http://127.0.0.1:8080 and sign in with that address and password.
2. Under Brigade, press "Invite someone", and invite Ann at ann@example.com. No mail is sent yet, so the server prints her link instead.
3. Under Truck, press "Add a seat", name it Driver and save it. Then tick Ann as a Driver.
4. Open Ann's link in a private window, choose a password, and sign in as her. Press "Next week", and mark Tuesday night "In a pinch".
5. As the captain, open Cover and press "Next week". It says that 0 of 14 shifts are covered, and that Tuesday night needs a Driver.
6. As Ann, open Requests, which asks "Could you turn out as Driver?" Press "Accept".
7. The captain's board now shows Tuesday night as covered, and doesn't say by whom.

Ctrl-C stops the server, and what it saved stays in data/. For a real brigade, also choose the time zone under Brigade.

`stet prove` checks the proofs. `stet test` runs the tests, which need Node 22.15 or later and Chromium. One of them, src/example.tests, plays the steps above.

## What's proved
Someone is *available* for a shift if they're free or have accepted a request, and aren't away.

- **Cover is right.** The board has every shift of its week. It calls one that isn't over covered exactly when the truck has seats, and each place can be given a different qualified person who is available. Otherwise it shows the gaps in a largest possible crew, with the earlier seats filled first.
- **The right mark counts.** Dates away come first, then a hand mark or a reply, and then the usual week, whose "free" and "in a pinch" run out after eight weeks. A mark or a reply changes none of its member's other shifts. "Copy last week" and "Mark the rest" change only blanks, and "I can come" is never copied.
- **The right people are asked.** A member is asked exactly when the shift is open, they would fill one more place, and either it's "in a pinch" with no reply, or it's blank and has an appeal. Nobody is asked about a shift that's covered, that they've declined or that's impossible for them. Nobody can accept or say "I can come" without being asked, and anyone who is asked can.
- **An appeal changes nothing else.** One is taken exactly when the shift is open and short, and the truck has seats. The board shows it just while the shift is short.
- **Dates away hold.** A spell is taken within the limits above, unless it would end more acceptances than its member was told. It ends just their acceptances of open shifts on those dates, and cancelling it brings none back.
- **Reasons stay private.** The board, the Requests screen and the answer to a reply or an appeal never show *why* someone else is or isn't available. The board says no more than its empty places do. Any other call can read only its caller's own marks, replies, usual week, spells and notices. The jobs that mail reminders and delete old spells may read anyone's answers, and so may the rules that check each change.
- **Members are warned.** If a full crew is possible, but not without a certain member, one of their seats has a warning on their Privacy screen, and one is marked on the Truck screen. When a change is checked for notices, everyone else who has joined gets one for each new warning.
- **Leavers stop counting.** A removal takes someone off every seat and deletes their marks, replies, usual week and spells, and changes nobody else's marks. Removing or demoting a captain ends just the unused invitations that are on record as theirs, or as every captain's.
- **Captains' changes are logged.** Every change to the truck adds a line, and so does every invitation, withdrawal, removal, return and change of role by a captain. A line has the name that its captain had then, and is never edited or removed.
- **Mail is wanted.** The 16:00 mail goes only to a member who opted in and is being asked about a shift, and is due whenever that's in the next three days. Friday's is due exactly when they opted in and next week has a blank. Each is checked again just before it's sent.
- **Every change keeps the rules, even in code that's added later.** Nobody can change someone else's answers, usual week, spells, notices or mail switches, except to give a notice, or to delete what's old or a leaver's. A shift that's over can't be marked. Only a captain can change the truck, the settings, someone else's name, or an appeal that isn't old.

Four things are checked on every call, and a change that breaks one isn't saved. Someone whose answers are deleted as a leaver's has left, nobody who has left is qualified, everyone who sent an unused invitation is still a captain, and withdrawing a captain's invitations leaves that captain's account alone.

The proofs trust Stet's store and accounts, and take the signed-in user and the present shift as given. They say nothing of timing, of a call that panics, of rows that an earlier release saved, or of the last weeks of the year 9999.

## What's only tested
- Everything on the page is only tested. That includes the days' staying still as they're marked, and the second's pause under Requests, which are measured in Chromium.
- Scenes check that nobody is told who is available or who dismissed a notice, and that no member is sent another's address. They're played with and without each secret, and compare what others are sent. Others check that neither the captains' log nor the server's has anything private.
- Slow models check the rest of what a member sees: which shifts and lists are shown and in what order, what the two shortcuts put in the blanks, and which seats have a warning. Only tests show that every change is checked for notices.
- Tests show that cancelling a spell removes it and keeps its member's other acceptances, and that nothing is deleted as old until it's from before last week.
- They show that an invitation is recorded as it's sent, that its link ends with its record, and what each line of the log says.
- They show when and where mail goes: not for a shift beyond three days, not twice in a day, not after 22:00, and not to a leaver.
- They also cover accounts, who may see the board, which shift it is now, the seats' names, the words of each refusal, and the upgrades of old data. That an old log is signed as the server starts was only tried by hand.
- Others try two people acting at once, lost replies, crashes, and a brigade of 100 with the largest truck. A search of generated calls finds none that gets a 500. It can't make people/withdraw, reset/set_password or truck/add_usual_seats succeed, so those have only scenes, as does a leaver's being shut out.

## What isn't hidden
A gap is made of marks, so it says something about them. The board names a missing skill even if only one person has it, and "no driver" means that no driver is available. A captain can also read one member's whole week, by taking them off a seat and comparing the board before and after, sometimes without giving them a warning or a notice. The app doesn't stop that. So every member can read the log of changes to the truck and the people, and their Privacy screen says "Easy to guess" of a seat that has nobody to spare. If a captain's change brings that about, they also get a notice, which stays until they dismiss it. NOTES.md says just when.

A gap can still hint at someone who has no warning. If Driver is the first seat and has nobody in it, then no driver is available, however many there are. A gap can also show that someone *is* available. If a seat's places are all filled, then that many of its people are.

A request or an appeal is a hint too, and any member can get requests by marking shifts "in a pinch". With two drivers, each can tell just when the other is available. The Privacy screen says so, but "Easy to guess" is only about what a captain can tell.

The log and the warnings take each account for a different person. A captain can invite a second address of their own, under any name, to take away someone's warning or to sign a change as someone else. Members see that invitation in the log, and the account in their list of people, but the app can't know that two accounts are one person.

Whoever runs the server can read the answers, usual weeks, spells and notices in its files and backups, even for a while after they're deleted. So it's best if that isn't the captain. The server's log says who signed in and whose account was changed, but not who marked or replied. With no mail relay it also has each mail, including reminders and the links that set passwords. A proxy's own log can show which address sent a reply or "I can come", or changed a usual week or a spell. Whoever handles the mail can tell from Friday's that its member has a blank, and from the other that they could help with a shift and haven't said no.

## Other limits
"Send the invitation again", from a screen that's behind, undoes another captain's withdrawal. It invites that person afresh, with the role that the screen showed, and only the log says that the first had been withdrawn.

If the server dies just as the relay takes a mail, it's sent again with the same Message-ID, and most mailboxes hide the copy.

A member's marks, requests and appeals never move the days on "My week" or "Usual week". These still can:
- Being given a first seat or losing the last, since "My week" has a note for those who have none. A change of role rewords that note.
- Adding or cancelling dates away in another tab, or a spell's ending, if the line about them then wraps differently.
- The start of a day at 06:00, since a narrow window leaves out the days that are over. On a Monday, "This week" also becomes the next one.
- A new name for the brigade, if it wraps differently in a phone's top bar.

The spaces above the days keep their size, so with much enlarged text what's in one may have to be scrolled. The "Mark the rest" menu lies over the days while it's open, and on a touch screen a tap outside it only closes it. A passing message at the foot of the window, such as the one after "Still right", can lie over them too.

## Putting it online
Stet's pages are experimental. This copy of Stet leaves out its list of their known bugs, its guides to deploying and backups, and some of the tools below, so several of these steps haven't been tried.

1. Build it with `stet release --verify --target x86_64-linux-gnu`, and ship everything in out/. That has been tried with `--no-tests`, and built a server that runs. **Verifying the build hasn't been tried,** since that tool is missing.
2. For a hosting service, `stet deploy docker` should add a Dockerfile and out/backup. **That hasn't been tried,** for the same reason.
3. Give it the settings below. HOSTS, DATA, DATA_THERE and the captain's have been tried on one machine. **Serving other machines, a proxy with TLS, and a real relay with a login haven't been tried.**
4. Back it up with `out/backup --from FOLDER --to NEW_FOLDER`, and never with cp. Do that before an upgrade too, since an older release may not start on a newer one's data. **Neither a backup nor a restore has been tried.**

The settings are these:
- HOST=0.0.0.0 serves other machines, and PORT is 8080 by default. HOSTS lists the names that people call it by, separated by commas, such as notes.example.com or a router's nas.lan or nas.fritz.box. The server refuses any other, apart from an address or a local name such as localhost.
- STET_BEHIND_PROXY=https says that a proxy in front of it handles TLS. With no proxy, as on a local network, set it to `none`. Passwords and cookies then travel unencrypted.
- DATA is the folder that it saves in, which has to be on a disk that lasts. After the first start, set DATA_THERE=1, so that it won't start empty if that disk is missing.
- ADMIN_EMAIL and ADMIN_PASSWORD add a captain. Use an address that's theirs, since its mail can reset the password. If no captain can sign in, a new address adds another.
- SMTP is the mail relay's HOST:PORT, and SMTP_LOGIN is user:password@HOST if it needs a login. MAIL_FROM is the sender's address, and SITE_URL is where a mail's links lead.

## Finding your way
The server is in src/, the page is in site/src/ with a file for each screen, and share/ has the calendar that both use. AGENTS.md says what to keep to when you change them.

- src/state.stet has what's saved, src/saved_rules.stet has the rules for changing it, and src/access.stet says who may read what's private. src/upgrades.stet brings old data up to date.
- src/matching.stet seats people, src/cover.stet turns that into a shift's cover, and src/requests.stet asks those who could help.
- src/crews.stet, src/secrecy.stet and the files that end in _proof.stet are only for the prover.

The page uses Stet's look, data_table, sortable, dialog, menus, toasts, combobox, avatar and icons. The week grids aren't data tables, since they're calendars that are never sorted and have their own layout on a phone. The weeks are links and not tabs, so that each has an address. Qualifications are ticks and not a MultiSelect, so that a captain sees everyone's at once. The log and the notices have exact times and not relative_time, since they're evidence. The Privacy screen's people aren't a data table, since they're only names with badges, which flow into columns so that the log stays within reach. Nor are the spells away, since each is one line in order of date.
