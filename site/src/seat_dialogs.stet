// The forms that add a seat and edit one.
import editing { Draft }
import widgets/dialog
import ../../src/truck { ListedSeat, SeatDetails }
import ./layout { Field }

pub view NewSeatDialog(on.close) {
  var draft = Draft<SeatDetails>.blank()

  <dialog.Dialog aria-label="New seat" on.close={on.close()}>
    <h2>"Add a seat"</h2>
    <form
      edits={edit @draft}
      key={1}
      on.submit={
        await Server.truck.add_seat(form)
        on.close()
      }
    >
      <SeatFields seat={edit @draft} on.cancel={on.close()}/>
    </form>
  </dialog.Dialog>
}

pub view EditSeatDialog(seat: ListedSeat, on.close) {
  var draft = Draft.of(seat.details)

  <dialog.Dialog aria-label="Edit a seat" on.close={on.close()}>
    <h2>"Edit a seat"</h2>
    <form
      edits={edit @draft}
      key={seat.id}
      on.submit={
        await Server.truck.change_seat(seat.id, form)
        on.close()
      }
    >
      <SeatFields seat={edit @draft} on.cancel={on.close()}/>
    </form>
  </dialog.Dialog>
}

view SeatFields(edit seat: Draft<SeatDetails>, on.cancel) {
  <Field label="Name" value={edit @seat.name} placeholder="Breathing apparatus" required/>
  <Field label="Places" type="number" value={edit @seat.places} required/>
  <footer>
    <button type="button" on.click={on.cancel()}>"Cancel"</button>
    <button class="primary">"Save"</button>
  </footer>
}
