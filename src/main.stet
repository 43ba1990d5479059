// Starts the server, which embeds the built page. Its settings are HOST, PORT, HOSTS, DATA,
// STET_BEHIND_PROXY, ADMIN_EMAIL, ADMIN_PASSWORD and those in mail_settings.stet.

import cores
import settings
import system
import server/backend
import server/built_page
import server/compression
import server/config
import server/earlier_pages
import server/http
import server/members
import server/password_reset
import server/private_rows
import server/saved_state
import ./access
import ./appeals
import ./board
import ./people
import ./reminders
import ./requests
import ./routes
import ./secrecy
import ./state { database }
import ./upgrades

// Only these can read a saved answer, usual week or spell away, however the program grows, since
// the tables are private.
claim never uses private_rows.read_as except [
  access.own_answer,
  access.own_hand_answer,
  access.own_usual_week,
  access.own_spells,
  access.cover,
  reminders.add_jobs,
  state.State.check_can_answer,
  state.State.forget_old_spells,
  state.State.rules,
]

// secrecy.stet proves what these exports give away, so add a proof there before listing one.
claim never uses access.cover except [
  appeals.make,
  board.week,
  requests.come,
  requests.inbox,
  requests.reply,
  reminders.add_jobs,
]

claim never uses state.State.notices_of except [access.own_notices]
claim never uses state.State.put_answer except [state.State.save_answer]

// The rules trust `tx.user_id`, so a job that acted for a member could write their answers.
claim never uses saved_state.Tx.act_for

// These are the only ways to leave, and each is proved to take the leaver off every seat.
claim never uses members.disable except [people.remove]
claim never uses members.withdraw_invitation except [people.withdraw]
claim never uses members.remove_account except [members.withdraw_invitation]
claim never uses members.delete_account

// These are a captain's only ways to bring someone in or to set a role. A rule can't see the
// accounts as they were, so each way, in or out, has its own claim that it's logged.
claim never uses members.add_account except [password_reset.invite, people.add_first_captain]
claim never uses password_reset.invite except [people.Invitation.save]
claim never uses members.enable except [people.bring_back]

claim never uses members.set_role except [
  people.set_role,
  people.Invitation.save,
  people.add_first_captain,
]

fn main() {
  system.private_file_modes()  // so that this machine's other users can't read what it saves
  host = settings.host("HOST") else "127.0.0.1"
  port = settings.port("PORT") else 8080
  routes.config().validate(host)  // so that a bad setting stops it before it upgrades the data
  var page = built_page.load()
  with saved_state.Store = database.open(state.store_options) {
    // After a deploy, a returning visitor then downloads only what has changed in the scripts.
    earlier_pages.remember(edit page, database.upload_folder().path)
    people.add_first_captain()
    upgrades.run()

    // Up to four cores serve requests. They share what's provided above, and each has its own
    // copy of anything that's created inside this call (stet doc SERVICE.cores).
    cores.each(config.core_count(port), _ => {
      http.serve(
        host,
        port,
        routes.config(),
        routes.identify,
        backend.error_response,
        store: database.upkeep(),
        router => {
          routes.add(edit router)

          router.public_page("GET /*", page)
          router.health("/healthz", () => true)
        },
        order: compression.Gzipped(),
      )
    })
  }
}
