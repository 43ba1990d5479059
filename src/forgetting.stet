// Deletes the answers, spells and appeals that are of no more use, so that no record builds up of
// who said no.
import server/backend { Tx }
import server/jobs
import ./state { database, State }

pub fn keep_forgetting() { jobs.every(database, "forget", 24h, forget_what_is_old) }

fn forget_what_is_old(edit db: State, edit tx: Tx) {
  db.forget_old_answers(tx.now)
  db.forget_old_spells(tx.now)
  db.forget_old_appeals(tx.now)
}
