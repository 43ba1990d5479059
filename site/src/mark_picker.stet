// The buttons with which a member marks one shift, of a real week or of their usual one.
import icons { Icon }
import ../../share/shifts { Shift, Watch }
import ../../src/answers { Mark }
import ../../src/marks { MyShift }
import ../../src/usual
import ./dates

pub view MarkPicker(own: MyShift, is_over: Bool) {
  // A press shows at once, and goes back if it can't be saved.
  live pressed = Server.marks.set.pending_for(own.shift)?.mark
  live chosen = @pressed else own.mark
  live name = dates.shift_name(own.shift)

  <div class="picker" role="group" aria-label={@name}>
    <WatchIcon watch={own.shift.watch}/>
    for mark in Mark.all {
      is_usual = own.source == :usual and @pressed is none and @chosen == mark
      <button
        class="plain {mark.name}"
        class.usual={is_usual}
        aria-description={if is_usual { "From your usual week" }}
        aria-label="{@name}: {mark.label}"
        aria-pressed={@chosen == mark}
        disabled={is_over}
        on.click={Server.marks.set(own.shift, mark)}
      >
        if own.is_accepted and mark is :pinch and @chosen == mark {
          "Accepted"
        } else {
          "{mark.label}"
        }
        if is_usual { <small>"usual"</small> }
      </button>
    }
  </div>
}

// This takes the buttons' place, since a shift away can't be marked.
pub view AwayShift(shift: Shift) {
  <div class="picker" role="group" aria-label={dates.shift_name(shift)}>
    <WatchIcon watch={shift.watch}/>
    <span class="away"><Icon name={icons.luggage}/>"Away"</span>
  </div>
}

// `shift` stands for that shift of every week.
pub view UsualPicker(shift: Shift, saved: Mark?) {
  live slot = shift.slot()
  live chosen = if Server.usual.set.pending_for(@slot) is some(call) { call.mark } else { saved }
  live name = dates.shift_name(shift)

  <div class="picker with-blank" role="group" aria-label={@name}>
    <WatchIcon watch={shift.watch}/>
    for mark in Mark.all {
      <button
        class="plain {mark.name}"
        aria-label="{@name}: {mark.label}"
        aria-pressed={@chosen == mark}
        on.click={Server.usual.set(@slot, mark)}
      >
        {mark.label}
      </button>
    }
    <button
      class="plain"
      aria-label="{@name}: Leave blank"
      title="Leave blank"
      disabled={@chosen is none}
      on.click={Server.usual.set(@slot, none)}
    >
      <Icon name={icons.x}/>
    </button>
  </div>
}

pub view WatchIcon(watch: Watch) {
  <Icon name={if watch is :day { icons.sun } else { icons.moon }} class="watch-icon {watch.name}"/>
}
