// The buttons that answer for a shift. They take no press for a second after the inbox changes,
// since it may have been aimed at whatever was there before. That goes for all of them, as a card
// can push the lists below it, and a shorter page can scroll.
import widgets/toasts
import ../../src/requests { Inbox }

// These outlast the screen, which Back starts over if its results have changed.
var last_shown: Inbox? = none
var is_settling = false

// Draw this once beside the buttons.
pub view SettleAfterChanges(inbox: Inbox) {
  task settle {
    restart on inbox

    if @last_shown is some(before) and before != inbox { @is_settling = true }
    @last_shown = inbox
    await sleep(1s)
    @is_settling = false
  }
}

// This is never `disabled`, which would lose the keyboard's place.
pub view AnswerButton(children: view(), on.answer, ...button) {
  var began_too_soon = false

  <button
    aria-disabled={@is_settling}
    on.pointerdown={@began_too_soon = @is_settling}
    on.click={
      if @is_settling or @began_too_soon {
        @began_too_soon = false
        toasts.show(
          "This page had just changed, so that press was ignored. Check, and press again."
        )
      } else {
        await on.answer()
      }
    }
    ...
  >
    children()
  </button>
}
