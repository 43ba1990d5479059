// What captains do to other people's accounts, including other captains'. Nobody can change their
// own, so a captain is always left. Each change is written in the log that every member can read.
//
// Nothing here sets a password or an address, since whoever can do that can sign in as anyone, and
// read what's private to them. People choose their own passwords, by a link that's mailed to them.
import calls
import fields
import server/backend { After, Staff, Tx }
import server/members
import server/password_reset
import ../share/shifts { Shift }
import ./account { UserName }
import ./account_mail
import ./invitations
import ./roles
import ./roles { Role }
import ./state { database, State }
import ./truck
import ./warnings { stand_ins_among }

// If the role went to whoever joined first, a stranger could take over a new server. If no captain
// can sign in, a new ADMIN_EMAIL adds another, who can then disable the old ones.
pub fn add_first_captain() {
  members.add_admin_from_env_with(
    "ADMIN_EMAIL",
    "ADMIN_PASSWORD",
    database,
    Role.captain.rank(),
    (draft, captain) => { draft.state.names.insert(captain.id, "Captain") },
  )
}

pub table Standing | label: Str {
  active           | "Active"
  invited          | "Invited"
  left             | "Left"
}

pub data Person {
  key id: Text,
  name: UserName,
  email: Text,
  role: Role,
  standing: Standing,
  is_me: Bool,
}

pub Person is fields.Fields

export query list(captain: Staff) -> List<Person> { everyone(captain) }

// Those whose invitations end if this person is removed or made a member.
export query invited_by(captain: Staff, id: Text) -> List<Person> {
  ids = invitations.resting_on(database.state(), database.members(), id)
  everyone(captain).filter(person => ids.has(person.id))
}

fn everyone(captain: Staff) -> List<Person> {
  database.members().list().items.map(member => Person {
    id: member.id,
    name: database.state().name_of(member.id),
    email: member.name,
    role: roles.with_rank(member.role),
    standing: if member.disabled { :left } else if member.invited { :invited } else { :active },
    is_me: member.id == captain.id,
  })
}

// Adds a member, and mails them a link. Until they've used it, inviting them again sends a new one.
// Checking the mail settings needs a port, which a transaction can't use. So this returns `After`,
// and Invitation's `save` is the transaction.
export mutation invite(_: Staff, name: UserName, email: Text, role: Role) -> After<Invitation, ()> {
  account_mail.check_can_send()
  After(Invitation { name, email, role })
}

data Invitation { name: UserName, email: Text, role: Role }

Invitation is backend.Change {
  fn save(self, captain: Staff, edit db: State, edit tx: Tx) {
    claim if succeeds { db.log.size() > old db.log.size() }

    member = password_reset.invite(edit tx, @email, members.as_staff(captain), database)
    members.set_role(edit tx, member.id, @role.rank(), members.as_staff(captain), database)
    db.write_log(tx, "invited {@name} as a {@role.name}")
    db.names.put(member.id, @name)
    invitations.note_sent(edit db, tx, member.id)
  }
}

// Removes someone who hasn't accepted, which ends their link and frees their address.
export mutation withdraw(captain: Staff, edit db: State, edit tx: Tx, id: Text) {
  claim before members.withdraw_invitation(_, leaver_id, _, _) { leaver_id == id }
  claim if succeeds { db.log.size() > old db.log.size() }
  claim if succeeds {
    every seat in db.truck { not seat.qualified.has(id) }
  }

  claim if succeeds { truck.qualifies_nobody(old db.truck, db.truck) }

  members.withdraw_invitation(edit tx, id, members.as_staff(captain), database)
  db.write_log(tx, "withdrew {db.name_of(id)}'s invitation")
  truck.take_off_every_seat(edit db, tx, id)
  db.names.remove(id)
  db.invitations.remove(id)
}

// `told` has everyone whom the captain's question named, since it may be out of date. A page from
// an earlier release asks no such question, and that mustn't keep anyone a captain.
fn withdraw_all(
  captain: Staff,
  edit db: State,
  edit tx: Tx,
  sender_id: Text,
  ids: [Text],
  told: List<Text>?,
) {
  require not ids.has(tx.user_id)  // Whoever is signed in has used their invitation.
  claim if succeeds { not has_changed(old tx, tx, sender_id) }
  claim if succeeds and told is some(named) { ids.all(id => named.has(id)) }
  claim if succeeds {
    every id: Text {
      db.invitations.row(id) == if ids.has(id) { none } else { (old db).invitations.row(id) }
    }
  }

  if told is some(named) and not ids.all(id => named.has(id)) {
    fail calls.invalid("They've sent another invitation meanwhile. Check, and try again.")
  }

  sender = tx.members.get(sender_id)
  for done, id in ids {
    invariant db.log.size() > old db.log.size()
      or (db.log.size() == old db.log.size() and db.truck == old db.truck)
    invariant truck.qualifies_nobody(old db.truck, db.truck)
    invariant db.name_of(tx.user_id) == (old db).name_of(tx.user_id)
    invariant every other: Text {
      db.invitations.row(other)
        == if ids[..done].has(other) { none } else { (old db).invitations.row(other) }
    }

    withdraw(captain, edit db, edit tx, id)
  }

  // Nothing proves that a withdrawal leaves other accounts alone, so it's checked here. The
  // callers' claims about the log need that, since they go by whether the sender's account changed.
  if tx.members.get(sender_id) != sender { panic("a withdrawal changes no other account") }
}

export mutation set_role(
  captain: Staff,
  edit db: State,
  edit tx: Tx,
  id: Text,
  role: Role,
  told: List<Text>? = none,
) {
  claim before members.set_role(_, member_id, _, _, _) { member_id == id }
  claim if succeeds {
    (db.log.size() > old db.log.size()) == has_changed(old tx, tx, id)
  }

  claim if succeeds and has_changed(old tx, tx, id) and role is :member {
    invitations.have_ended(old db, db, (old tx).members, id, told)
  }

  (before, stand_ins) = (tx.members.get(id), stand_ins_among(tx.members))
  invitees = invitations.resting_on(db, tx.members, id)
  members.set_role(edit tx, id, role.rank(), members.as_staff(captain), database)
  if tx.members.get(id) == before { return }
  db.write_log(tx, "made {db.name_of(id)} a {role.name}")
  if role is not :captain { withdraw_all(captain, edit db, edit tx, id, invitees, told) }
  db.give_notices(tx, db.truck, stand_ins)
}

// Someone who has left is signed out, can't sign in, and loses their seats, their answers,
// their usual week, their dates away and the invitations that they sent.
export mutation remove(
  captain: Staff,
  edit db: State,
  edit tx: Tx,
  id: Text,
  told: List<Text>? = none,
) {
  claim before members.disable(_, leaver_id, _, _) { leaver_id == id }
  claim if succeeds and has_changed(old tx, tx, id) { db.log.size() > old db.log.size() }
  claim if succeeds {
    every seat in db.truck { not seat.qualified.has(id) }
  }

  // Nothing that they marked or accepted is left to count, and nobody else loses an answer.
  claim if succeeds {
    db.usual_week_of(id) is none
      and db.spells_of(id).is_empty()
      and every shift: Shift { db.answer_of(id, shift) is none }
  }

  claim if succeeds {
    every other: Text {
      other == id or every shift: Shift { db.is_as_before(old db, other, shift) }
    }
  }

  claim if succeeds {
    invitations.have_ended(old db, db, (old tx).members, id, told)
  }

  (before, invitees) = (tx.members.get(id), invitations.resting_on(db, tx.members, id))
  members.disable(edit tx, id, members.as_staff(captain), database)
  if tx.members.get(id) != before {
    db.write_log(tx, "removed {db.name_of(id)} from the brigade")
  }

  truck.take_off_every_seat(edit db, tx, id)
  db.forget_leaver(tx, id)
  withdraw_all(captain, edit db, edit tx, id, invitees, told)
}

export mutation bring_back(captain: Staff, edit db: State, edit tx: Tx, id: Text) {
  claim before members.enable(_, member_id, _, _) { member_id == id }
  claim if succeeds {
    (db.log.size() > old db.log.size()) == has_changed(old tx, tx, id)
  }

  before = tx.members.get(id)
  members.enable(edit tx, id, members.as_staff(captain), database)
  if tx.members.get(id) != before { db.write_log(tx, "brought {db.name_of(id)} back") }
}

spec fn has_changed(before: Tx, after: Tx, id: Str) -> Bool {
  after.members.get(id) != before.members.get(id)
}
