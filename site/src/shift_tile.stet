// One shift on the captain's board.
import icons { Icon }
import ../../src/board { BoardShift }
import ./dates
import ./gaps
import ./mark_picker { WatchIcon }

pub view ShiftTile(listed: BoardShift, is_now: Bool, on.open) {
  live missing = gaps.missing(listed.seats)
  live verdict = if listed.standing is :short {
    "needs {@missing.join(", ")}"
  } else {
    Text(listed.standing.name)
  }

  <button
    class="plain tile {listed.standing.name}"
    aria-label="{dates.shift_name(listed.shift)}: {@verdict}"
    aria-description={if listed.has_appeal { "An appeal is out" }}
    disabled={listed.standing is :over}
    on.click={on.open()}
  >
    <span class="when">
      <WatchIcon watch={listed.shift.watch}/>
      {listed.shift.watch.label}
      if is_now { <span class="badge primary end">"Now"</span> }
    </span>
    match listed.standing {
      :over => <span class="verdict">"Over"</span>
      :covered => <b class="verdict"><Icon name={icons.circle_check}/>"Covered"</b>
      :short => <span class="verdict needs">
        <small>"Needs"</small> for need in @missing { <b>{need}</b> }
      </span>
    }
    if listed.has_appeal {
      <span class="badge warning appeal"><Icon name={icons.megaphone}/>"Appeal"</span>
    }
    <span class="places">
      for seat in listed.seats {
        for place in 0..seat.places { <i class.vacant={place >= seat.places - seat.empty}></i> }
      }
    </span>
  </button>
}
