// The three buttons with which a member marks one shift.
import icons { Icon }
import ../../share/shifts { Watch }
import ../../src/answers { Mark }
import ../../src/marks { MyShift }
import ./dates

pub view MarkPicker(own: MyShift, is_over: Bool) {
  // A press shows at once, and goes back if it can't be saved.
  live chosen = Server.marks.set.pending_for(own.shift)?.mark else own.mark
  live name = dates.shift_name(own.shift)

  <div class="picker" role="group" aria-label={@name}>
    <WatchIcon watch={own.shift.watch}/>
    for mark in Mark.all {
      <button
        class="plain {mark.name}"
        aria-label="{@name}: {mark.label}"
        aria-pressed={@chosen == mark}
        disabled={is_over}
        on.click={Server.marks.set(own.shift, mark)}
      >
        if own.is_accepted and mark is :pinch and @chosen == mark {
          "Accepted"
        } else {
          "{mark.label}"
        }
      </button>
    }
  </div>
}

pub view WatchIcon(watch: Watch) {
  <Icon name={if watch is :day { icons.sun } else { icons.moon }} class="watch-icon {watch.name}"/>
}
