// Tells a member of each time that a captain's change made them easy to guess.
import locale
import printf { replace_control_chars }
import ../../src/notices { MyNotice }

pub view NoticeList(notices: List<MyNotice>) {
  if not notices.is_empty() {
    <section class="notices">
      <hgroup>
        <h2>"Notices"</h2>
        <p>
          "Only you can see these, and nobody is told when you dismiss one. A change like this is often routine, and the log below says what it was."
        </p>
      </hgroup>
      <ul class="list">
        for notice in notices { <NoticeRow notice={notice}/> }
      </ul>
    </section>
  }
}

view NoticeRow(notice: MyNotice) {
  // A direction mark in the name would turn the rest of the line back to front.
  live seat = replace_control_chars(notice.seat)
  live time = locale.date_time(notice.at)

  <li>
    <div>
      <b>"A change made you easy to guess as {@seat}"</b>
      <small>
        "A captain may have been able to tell from the gaps when you were available, though never why you weren't."
      </small>
      <small class="when">{@time}</small>
    </div>
    <button
      class="small"
      aria-label="Dismiss: {@seat}, {@time}"
      on.click={await Server.notices.dismiss(notice.id)}
    >
      "Dismiss"
    </button>
  </li>
}
