// Brings the data that an earlier release saved up to date. Outside this file, old data only shows
// in two cases of `invitations.Senders`, and in the seats' names that `truck.check_name` lets stay.
import server/backend { Tx }
import server/members { Members }
import server/rules
import ./invitations { is_captain }
import ./roles { Role }
import ./state { database, Brigade, State }

// This runs at every start, before any call is served. Nothing records that a step has run, so each
// looks for the rows that need it, and leaves the rest as they are.
pub fn run() {
  database.change(rules.no_caller(), (db, tx) => {
    sign_old_lines(edit db)
    forget_earlier_leavers(edit db, tx)
    note_earlier_invitations(edit db, tx)
  })
}

// Earlier releases saved no names in the log, so their lines keep the names that they show today.
fn sign_old_lines(edit db: State) {
  if db.signatures.size() >= db.log.size() { return }  // That saves going through a long log.
  for number in db.log.all().keys() {
    if not db.signatures.has(number) and db.log.get(number) is some(entry) {
      db.signatures.insert(number, db.name_of(entry.captain_id))
    }
  }
}

// Earlier releases kept a leaver's answers, which would count again if they were brought back.
fn forget_earlier_leavers(edit db: State, tx: Tx) {
  for member in tx.members.list().items {
    if member.disabled { db.forget_leaver(tx, member.id) }
  }
}

// Earlier releases didn't save who sent an invitation.
fn note_earlier_invitations(edit db: State, tx: Tx) {
  for member in tx.members.list().items {
    if member.invited and not db.invitations.has(member.id) {
      is_former = may_be_from_former_captain(db, tx.members, db.name_of(member.id))
      db.invitations.put(member.id, if is_former { :former_captain } else { :every_captain })
    }
  }
}

// These are the lines as earlier releases wrote them, which give only the invitee's name.
fn may_be_from_former_captain(db: State, accounts: Members, name: Str) -> Bool {
  lines = Role.all.map(role => "invited {name} as a {role.name}")
  db.log.all().values().any(it => lines.has(it.change) and not is_captain(accounts, it.captain_id))
}

// Earlier releases mailed at 16:00 and kept no record of it, so once that hour has gone, take it
// that they've mailed today. The hourly job asks this at its first run, as it does for a new
// brigade. It can't be part of `run`, since a start at 16:30 would then repeat the day's mail.
pub fn assumed_last_mailing(brigade: Brigade, now: Moment) -> Moment {
  if brigade.local_time(now).time.hour > 16 { now } else { now - 24h }
}
