// The brigade's name, and the time zone by whose clocks its shifts change.
import calls { Edit }
import tzdata
import server/backend { Staff, User }
import ./state { Brigade, BrigadeName, State }

pub data Settings { name: BrigadeName, zone: Text? }

export query current(_: User, db: State) -> Settings { settings_of(db.brigade) }

export query zone_names(_: Staff) -> List<Text> { tzdata.names() }

export mutation change(_: Staff, edit db: State, typed: Edit<Settings>) -> Settings {
  Settings { name, zone } = typed.over(settings_of(db.brigade))
  if tzdata.load(zone else "UTC") is none {
    fail calls.invalid("Choose a time zone from the list.", field: "zone")
  }

  db.brigade = Brigade { name, zone }
  settings_of(db.brigade)
}

fn settings_of(brigade: Brigade) -> Settings { Settings { name: brigade.name, zone: brigade.zone } }
