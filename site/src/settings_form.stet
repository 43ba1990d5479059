// Where a captain names the brigade and chooses its time zone.
import editing { Draft }
import text_search
import widgets/combobox
import widgets/toasts
import ../../src/brigade { Settings }
import ./layout { Field }

const max_suggestions = 30

pub view SettingsForm(saved: Settings, zones: List<Text>) {
  var draft = Draft.of(saved)
  var search = ""
  live options = {
    var found = zones.map(zone_option).filter(it => text_search.contains(it.label, @search))
    found.truncate(max_suggestions)
    found
  }

  <form
    class="card"
    edits={edit @draft}
    key={1}
    on.submit={
      await Server.brigade.change(form)
      toasts.show("The settings have been saved.", kind: :success)
    }
  >
    <div class="columns">
      <Field label="Brigade's name" value={edit @draft.name} required/>
      <div>
        <label>
          "Time zone"
          <combobox.SelectField
            value={edit @draft.zone}
            options={@options}
            saved={saved.zone.map(zone => zone_option(zone))}
            placeholder="Type a city, such as Sydney"
            on.search={@search = value}
          />
        </label>
      </div>
    </div>
    <footer><button>"Save settings"</button></footer>
  </form>
}

fn zone_option(zone: Text) -> combobox.Option {
  combobox.Option { value: zone, label: zone.replace("_", " ") }
}
