// The seats, in the order that they're filled.
import calls
import icons { Icon }
import extra/sortable { Sortable }
import widgets/dialog
import ../../src/truck { ListedSeat }
import ./seat_dialogs { EditSeatDialog }

pub view SeatList(seats: List<ListedSeat>, with_nobody_to_spare: List<Text>) {
  var editing_id: Text? = none

  // A seat stays where it was dropped while the move is being saved.
  live shown = {
    var moved = copy seats
    for call in Server.truck.move_seat.pending {
      move(edit moved, call.args.id, call.args.before_id)
    }

    moved
  }

  <Sortable
    items={@shown}
    id={seat => seat.id}
    name={seat => seat.details.name}
    label="Seats"
    on.move={Server.truck.move_seat(value.id, value.before)}
  >
    view row(seat) {
      <SeatRow
        seat={seat}
        has_nobody_to_spare={with_nobody_to_spare.has(seat.id)}
        on.edit={@editing_id = seat.id}
      />
    }
  </Sortable>
  if seats.first_where(seat => seat.id == @editing_id) is some(seat) {
    <EditSeatDialog seat={seat} on.close={@editing_id = none}/>
  }
}

fn move(edit seats: List<ListedSeat>, id: Str, before_id: Text?) {
  from = seats.find_where(seat => seat.id == id) else return
  moved = seats.remove(from)
  seats.insert(seats.find_where(seat => seat.id == before_id) else seats.size, moved)
}

view SeatRow(seat: ListedSeat, has_nobody_to_spare: Bool, on.edit) {
  live name = seat.details.name
  live decision = calls.deciding_on(seat)

  action remove() {
    skip if running

    detail = "The list of who is qualified for it goes too."
    if await dialog.confirm(
      "Remove the {@name} seat?",
      detail: detail,
      accept: "Remove",
      is_destructive: true,
    ) {
      await Server.truck.remove_seat(@decision.seen)
    }
  }

  <div class="seat">
    <div class="about">
      <b>{@name}</b>
      <small class="muted">
        "{seat.details.places.with_noun("place", "places")} · {seat.qualified.size} qualified"
      </small>
      if seat.qualified.size < seat.details.places {
        <span class="badge danger">"Too few qualified"</span>
      } else if has_nobody_to_spare {
        <span class="badge warning">"Nobody to spare"</span>
      }
    </div>
    <button class="ghost icon small" aria-label="Edit {@name}" on.click={on.edit()}>
      <Icon name={icons.pencil}/>
    </button>
    <button class="ghost icon small" aria-label="Remove {@name}" on.click={remove()}>
      <Icon name={icons.trash_2}/>
    </button>
  </div>
}
