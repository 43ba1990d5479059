// Where a captain lists the truck's seats, and who is qualified for each.
import icons { Icon }
import ../../src/people
import ../../src/truck
import ./qualifications { Qualifications }
import ./seat_dialogs { NewSeatDialog }
import ./seat_list { SeatList }
import ./shell { Shell }

view TruckScreen() at "/truck" in Shell {
  live seats = await Server.truck.list()
  live with_nobody_to_spare = await Server.truck.with_nobody_to_spare()
  live everyone = await Server.people.list()
  live crew_size = @seats.sum(seat => seat.details.places)
  var is_adding = false

  <title>"Truck"</title>
  <header>
    <hgroup>
      <h1>"Truck"</h1>
      <p>
        if @crew_size > 0 {
          "A full crew is {@crew_size.with_noun("person", "people")}. "
        }
        "Every member can read the log of changes that are made here."
      </p>
    </hgroup>
    <button on.click={@is_adding = true}><Icon name={icons.plus}/>"Add a seat"</button>
  </header>
  if @seats.is_empty() {
    <div class="empty">
      <Icon name={icons.truck}/>
      <h2>"The truck has no seats yet"</h2>
      <p>
        "A usual crew is a driver, a crew leader and two firefighters. You can change it later."
      </p>
      <button class="primary" on.click={await Server.truck.add_usual_seats()}>
        "Start with that"
      </button>
    </div>
  } else {
    <section>
      <hgroup>
        <h2>"Seats"</h2>
        <p>"If someone could take either of two seats, the higher is filled. Drag to reorder."</p>
      </hgroup>
      <SeatList seats={@seats} with_nobody_to_spare={@with_nobody_to_spare}/>
    </section>
    <section>
      <hgroup>
        <h2>"Who is qualified"</h2>
        <p>"Tick every seat that someone may take. Nobody is counted for two at once."</p>
      </hgroup>
      <Qualifications seats={@seats} everyone={@everyone}/>
    </section>
  }
  if @is_adding { <NewSeatDialog on.close={@is_adding = false}/> }
}
