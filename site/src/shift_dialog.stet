// One shift in detail, drawn as the truck with its seats.
import icons { Icon }
import locale
import widgets/dialog
import ../../share/shifts { Shift }
import ../../src/appeals
import ../../src/board { BoardShift, SeatCover }
import ./dates
import ./gaps

pub view ShiftDialog(listed: BoardShift, on.close) {
  live shift = listed.shift

  <dialog.Dialog class="details" aria-label={dates.shift_name(@shift)} on.close={on.close()}>
    <div class="stack">
      <hgroup>
        <h2>{dates.shift_name(@shift)}</h2>
        <p>"{dates.day_and_month(@shift.date)}, {@shift.watch.hours}"</p>
      </hgroup>
      <Truck seats={listed.seats}/>
      if listed.standing is :covered {
        <p class="alert success">"Every seat has a different qualified person."</p>
      } else {
        <p class="alert danger">"Missing: {locale.list(gaps.missing(listed.seats))}."</p>
        <p class="muted">
          "Anyone who could fill a seat in a pinch is asked privately. You won't see whether there is anyone, or whether they decline."
        </p>
        <p class="appeal" class.muted={not listed.has_appeal}>
          if listed.has_appeal { <b>"An appeal is out for this shift. "</b> }
          "An appeal also asks anyone who could fill a seat and has left the shift blank."
        </p>
      }
      <div class="row">
        if listed.standing is :short {
          <AppealButton shift={@shift} has_appeal={listed.has_appeal}/>
        }
        <button class="end" autofocus on.click={on.close()}>"Close"</button>
      </div>
    </div>
  </dialog.Dialog>
}

// One button does both, so that it keeps the focus.
view AppealButton(shift: Shift, has_appeal: Bool) {
  <button
    class.primary={not has_appeal}
    on.click={
      if has_appeal { await Server.appeals.end(shift) } else { await Server.appeals.make(shift) }
    }
  >
    if has_appeal { "End the appeal" } else { <Icon name={icons.megaphone}/>"Appeal for help" }
  </button>
}

view Truck(seats: List<SeatCover>) {
  <ul class="truck" aria-label="Seats">
    for seat in seats {
      for place in 0..seat.places {
        is_vacant = place >= seat.places - seat.empty
        <li class.vacant={is_vacant}>
          <Icon name={if is_vacant { icons.armchair } else { icons.user_round_check }}/>
          <b>{seat.name}</b>
          <small>
            if is_vacant { "Empty" } else { "Filled" }
          </small>
        </li>
      }
    }
  </ul>
}
