// Who answers for each unused invitation. people.stet withdraws it once one of them stops being a
// captain.
import error
import server/backend { Tx }
import server/members { Members }
import ./roles
import ./roles { Role }
import ./state { State }

// `captains` has the id of everyone who sent it, or sent it again. Earlier releases didn't save
// that, so their invitations count as every captain's. Nor did they withdraw a former captain's, so
// one that may be theirs can't be used until it's sent again.
pub type Senders = captains(List<Text>) | every_captain | former_captain

pub fn Senders.has(self, captain_id: Str) -> Bool {
  if self is :captains(ids) { ids.has(captain_id) } else { true }
}

pub fn Senders.are_captains(self, accounts: Members) -> Bool {
  if self is :captains(ids) { ids.all(id => is_captain(accounts, id)) } else { true }
}

pub fn is_captain(accounts: Members, id: Str) -> Bool {
  accounts.get(id) is some(member)
    and roles.with_rank(member.role) is :captain
    and not member.disabled
}

// The ids of those whose invitations end if this person stops being a captain.
pub fn resting_on(db: State, accounts: Members, id: Str) -> List<Text> {
  claim every invitee: Text { result.has(invitee) == rests_on(db, accounts, id, invitee) }

  // Someone who is only invited as a captain can't have sent anything.
  if not is_captain(accounts, id) or accounts.get(id)?.invited == true { return [] }
  db.invitations.all().keys().filter(invitee => db.invitations.get(invitee)?.has(id) == true)
}

spec fn rests_on(db: State, accounts: Members, id: Str, invitee: Text) -> Bool {
  is_captain(accounts, id)
    and accounts.get(id)?.invited == false
    and match db.invitations.row(invitee) {
      none => false
      some(:captains(ids)) => ids.has(id)
      some(:every_captain | :former_captain) => true
    }
}

// Just this captain's invitations are gone, and whoever made the change was told of each.
pub spec fn have_ended(
  before: State,
  after: State,
  accounts: Members,
  id: Str,
  told: List<Text>?,
) -> Bool {
  every invitee: Text {
    if rests_on(before, accounts, id, invitee) {
      after.invitations.row(invitee) is none and told?.has(invitee) != false
    } else {
      after.invitations.row(invitee) == before.invitations.row(invitee)
    }
  }
}

// Records that whoever is making the change has sent this person an invitation.
pub fn note_sent(edit db: State, tx: Tx, invitee: Str) {
  claim db.invitations.row(invitee) is some(senders) and senders.has(tx.user_id)
  claim every id: Text {
    if (old db).invitations.row(invitee)?.has(id) == true {
      db.invitations.row(invitee)?.has(id) == true
    }
  }

  senders: Senders = match db.invitations.get(invitee) {
    none => :captains([tx.user_id])
    some(:captains(ids)) => :captains(ids.filter(id => id != tx.user_id) + [tx.user_id])
    some(:every_captain | :former_captain) => :every_captain
  }

  db.invitations.put(invitee, senders)
}

// For whoever is choosing a password. If this fails, they haven't joined.
pub fn use_up(edit db: State, member_id: Str) {
  if db.invitations.get(member_id) == :former_captain {
    fail error.bad_request("This invitation has ended. Ask a captain for another.")
  }

  db.invitations.remove(member_id)
}
