# Honest Brigade

A roster for a volunteer fire brigade, in which nobody has a reason to overstate. Members privately mark each day and night shift as free, possible in a pinch or impossible. The captain lists the truck's seats and who is qualified for each, and sees the shifts that have no crew and which skills they lack, but no names. Members who could fill a gap get a private request, which they can decline unseen.

## Starting it

    ADMIN_EMAIL=captain@example.com ADMIN_PASSWORD='choose a long one' stet run

Open http://127.0.0.1:8080 and sign in with those. Under Brigade, choose the time zone and invite people. `stet run` prints their mail, with its link. Then list the seats under Truck. The server starts without those two settings too, but has no accounts until it's given them.

`stet test` runs the tests, which need Node 22.15 or later and Chromium. `stet prove` checks the proofs.

## What's proved
- The board calls a shift that isn't over covered exactly when the truck has seats, and each place can be given a different qualified person who is free or has accepted.
- The matching leaves as few places empty as any way of seating those people could.
- A request in someone's inbox is always for a shift that they marked "in a pinch" and haven't replied to. So it's never for one that they marked impossible.
- If someone who isn't counted for a shift declines it, or marks it "in a pinch" or "impossible", every shift's cover stays the same. The board and other people's requests are drawn from that cover.
- If a full crew is possible, but not without a certain member, one of that member's seats has a warning, whoever is left out of their group.
- For any group of people, the matching says that a seat has nobody to spare exactly when someone is qualified for it, and fewer places could be filled without any one of those who are.
- No mutation or job can write someone else's answer, or an answer for a shift that's over.
- Only a captain can change the truck or the settings. Every change to the truck adds a line to the log, and no line is ever edited or removed.

The compiler also checks that only three things open a saved answer: a member's own view of it, the cover, and the job that mails reminders. And it checks that working out a warning opens none. That doesn't stop code from comparing an answer with a guess, as one of the rules does, so the tests below look for leaks too.

## What's only tested
- Which seats the board names as empty, and that a member is asked whenever they would fill one more. Both are also tried on generated brigades.
- Who counts as a stand-in on each screen, that a warning is put on the right seats and no others, and that marks don't change it. src/warnings.tests compares both screens' warnings with a slow model, on generated brigades.
- That no route's reply tells a refusal, "impossible" or "in a pinch" from a blank, or an acceptance from "free". src/privacy.tests plays scenes with and without each secret, and compares what the captain is sent.
- That only a shift marked "in a pinch" can be accepted, and that someone who has left is qualified for nothing. The server also checks those two on every change.
- Which shift it is now, what the log's lines say, who may see the board, deleting old answers, mail, accounts, and everything on the page.
- Two people acting at once, lost replies, crashes, and a brigade of 100 with the largest truck.

## What isn't hidden
A gap is made of marks, so it says something about them. "No driver" means that no driver is available, and a captain who changes the qualifications can find out when one person is. So every member can read the log of the truck, and their Privacy screen says "Easy to guess" of a seat that has nobody to spare. NOTES.md says just when.

A gap can still hint at someone who has no warning. If Driver is the first seat and has nobody in it, then no driver is available, however many there are.

Whoever runs the server can read the answers in its files and backups, even for a while after they're deleted. Its log shows who saved a mark or a reply, though not what it was. So it's best if that isn't the captain.

## Finding your way
- src/state.stet has the saved data and its rules, and src/access.stet says who may read an answer.
- src/matching.stet seats people, src/cover.stet turns that into a shift's cover, and src/requests.stet asks those who could help. src/warnings.stet finds the seats with nobody to spare.
- site/src/ has a file for each screen, and share/shifts.stet has the calendar that both sides use.

The page uses Stet's look, data_table, sortable, dialog, menus, toasts, combobox, avatar and icons. The two week grids aren't data tables, since they're calendars that are never sorted and have their own layout on a phone. The weeks are links and not tabs, so that each has an address. Qualifications are ticks and not a MultiSelect, so that a captain sees everyone's at once. The log has exact times and not relative_time, since it's evidence.

## Putting it online
Stet's pages are experimental, and `stet doc KNOWN.pages` lists their known bugs.

For a hosting service, run `stet release --verify --target x86_64-linux-gnu` and then `stet deploy docker`, which adds a Dockerfile and out/backup. Ship everything in out/, and give it these settings. `stet doc DEPLOY BACKUPS` has the rest.
- HOST=0.0.0.0 serves other machines, and PORT is 8080 by default. HOSTS lists the names that people call it by, separated by commas, such as notes.example.com or a router's nas.lan or nas.fritz.box. The server refuses any other, apart from an address or a local name such as localhost.
- STET_BEHIND_PROXY=https says that a proxy in front of it handles TLS. With no proxy, as on a local network, set it to `none`. Passwords and cookies then travel unencrypted.
- DATA is the folder that it saves in, which has to be on a disk that lasts. After the first start, set DATA_THERE=1, so that it won't start empty if that disk is missing. Back it up with `out/backup --from FOLDER --to NEW_FOLDER`, and never with cp.
- ADMIN_EMAIL and ADMIN_PASSWORD add a captain. Use an address that's theirs, since its mail can reset the password. If no captain can sign in, a new address adds another.
- SMTP is the mail relay's HOST:PORT, and SMTP_LOGIN is user:password@HOST if it needs a login. MAIL_FROM is the sender's address, and SITE_URL is where a mail's links lead.
