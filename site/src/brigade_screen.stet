// Where a captain looks after the brigade's people and settings.
import icons { Icon }
import ../../src/brigade
import ../../src/people
import ./people_table { InviteDialog, PeopleTable }
import ./settings_form { SettingsForm }
import ./shell { Shell }

view BrigadeScreen() at "/brigade" in Shell {
  live everyone = await Server.people.list()
  live settings = await Server.brigade.current()
  live zones = await Server.brigade.zone_names()
  var is_inviting = false

  <title>"Brigade"</title>
  <header>
    <hgroup>
      <h1>"Brigade"</h1>
      <p>"People join by invitation, and choose their own password."</p>
    </hgroup>
    <button class="primary" on.click={@is_inviting = true}>
      <Icon name={icons.user_plus}/>"Invite someone"
    </button>
  </header>
  <PeopleTable everyone={@everyone}/>
  <section>
    <hgroup><h2>"Settings"</h2><p>"Shifts change at 06:00 and 18:00 in this time zone."</p></hgroup>
    <SettingsForm saved={@settings} zones={@zones}/>
  </section>
  if @is_inviting { <InviteDialog on.close={@is_inviting = false}/> }
}
