// Where a captain looks after the brigade's people.
import icons { Icon }
import ../../src/people
import ./people_table { InviteDialog, PeopleTable }
import ./shell { Shell }

view BrigadeScreen() at "/brigade" in Shell {
  live everyone = await Server.people.list()
  var is_inviting = false

  <title>"Brigade"</title>
  <header>
    <hgroup>
      <h1>"Brigade"</h1>
      <p>"People join by invitation, and choose their own password."</p>
    </hgroup>
    <button class="primary" on.click={@is_inviting = true}>
      <Icon name={icons.user_plus}/>"Invite someone"
    </button>
  </header>
  <PeopleTable everyone={@everyone}/>
  if @is_inviting { <InviteDialog on.close={@is_inviting = false}/> }
}
