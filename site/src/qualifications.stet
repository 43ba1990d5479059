// A table of people and seats, in which a captain ticks who is qualified for which.
import avatar { Avatar }
import extra/data_table
import ../../src/people { Person }
import ../../src/truck { ListedSeat, Qualification }

pub view Qualifications(seats: List<ListedSeat>, everyone: List<Person>) {
  live columns = [data_table.column("name", "Name", width: 200, cell_class: "wrap")]
    + seats.map(seat => data_table.column(seat.id, seat.details.name, has_data: false))
  live serving = everyone.filter(person => person.standing is not :left)
  live table =
    data_table.table(@serving, person => person.id, @columns, default_sort: "name", is_paged: false)

  <data_table.Table table={@table} label="Qualifications" cards={false} class="pin-first ticks">
    view cell(person, field) {
      if seats.first_where(seat => seat.id == field) is some(seat) {
        <Tick seat={seat} person={person}/>
      } else {
        // Two people can have the same name, but not the same address.
        <span class="person">
          <Avatar name={person.name} class="wide-only"/>
          <span>{person.name}<small class="muted">{person.email}</small></span>
        </span>
      }
    }
  </data_table.Table>
}

view Tick(seat: ListedSeat, person: Person) {
  live which = Qualification { seat_id: seat.id, member_id: person.id }
  live is_qualified =
    Server.truck.set_qualified.pending_for(@which)?.is_qualified else seat.qualified.has(person.id)

  <input
    type="checkbox"
    aria-label="{person.name} as {seat.details.name}"
    aria-description={person.email}
    checked={@is_qualified}
    on.change={Server.truck.set_qualified(@which, checked)}
  />
}
