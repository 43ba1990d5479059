// Tells a member plainly what others can and can't learn, and shows the captains' log.
import icons { Icon }
import locale
import printf { replace_control_chars }
import ../../src/notices
import ../../src/privacy { ListedPerson, LogPage, MySeat }
import ./notice_list { NoticeList }
import ./shell { Shell }

view PrivacyScreen(before: Text? = none) at "/privacy" in Shell {
  live my_notices = await Server.notices.mine()
  live seats = await Server.privacy.my_seats()
  live people = await Server.privacy.people()
  live log = await Server.privacy.log(before)

  <title>"Privacy"</title>
  <header>
    <hgroup><h1>"Privacy"</h1><p>"What's known about you, so that you can be honest."</p></hgroup>
  </header>
  <NoticeList notices={@my_notices}/>
  <div class="columns">
    <Fact icon={icons.eye_off} title="Nobody else sees">
      "Your marks, whether you've marked at all, your usual week, your dates away, your requests, or your replies. None of them is logged, and all are deleted at once if you're removed from the brigade. Otherwise your usual week stays until you clear it, and the rest are deleted within about two weeks of the shift, or of a spell's last date."
    </Fact>
    <Fact icon={icons.eye} title="The captain sees">
      "Which seats would stay empty on each shift, with no names. Only someone with access to the server's own files could read more."
    </Fact>
    <Fact icon={icons.search} title="A gap can hint">
      "A gap can hint at you even if you have no warning. “No driver” says that no driver is available, though never who can't, who declined and who forgot."
    </Fact>
    <Fact icon={icons.hand_helping} title="So can a request">
      "A member who is asked learns that the crew is short of their skill. So the only other driver can tell when you aren't available, though never why."
    </Fact>
  </div>
  <MySeats seats={@seats}/>
  <People people={@people}/>
  <ChangeLog log={@log} is_newest={before is none}/>
}

view Fact(icon: icons.Drawing, title: Str, children: view()) {
  <div class="card fact">
    <h2><Icon name={icon}/>{title}</h2>
    <p>children()</p>
  </div>
}

view MySeats(seats: List<MySeat>) {
  <section>
    <hgroup>
      <h2>"Your seats"</h2>
      <p>
        "You're warned when all of a seat's people are needed, there or in another seat. A captain doesn't count as your stand-in, since they know their own marks, and nor does anyone who hasn't joined."
      </p>
    </hgroup>
    if seats.is_empty() {
      <p class="muted">
        "You aren't qualified for a seat yet, so your marks don't count toward a crew."
      </p>
    }
    <ul class="list seats">
      for seat in seats {
        <li>
          <div>
            {seat.name}
            <small>
              if seat.others == 0 {
                "Only you"
              } else {
                "You and {seat.others.with_noun("other", "others")}"
              }
              if seat.gives_me_away {
                ". A captain may be able to tell from the gaps whether you're available."
              }
            </small>
          </div>
          if seat.gives_me_away { <span class="badge warning">"Easy to guess"</span> }
        </li>
      }
    </ul>
  </section>
}

view People(people: List<ListedPerson>) {
  <section>
    <hgroup>
      <h2>"Who is in the brigade"</h2>
      <p>
        "Every captain sees the gaps. Each entry is an account, and the app can't know if two of them are the same person."
      </p>
    </hgroup>
    <ul class="list people">
      for at, person in people key at {
        <li>
          <div>{replace_control_chars(person.name)}</div>
          <span class="badge" class.primary={person.role is :captain}>{person.role.label}</span>
          if person.is_invited { <span class="badge warning">"Invited"</span> }
        </li>
      }
    </ul>
  </section>
}

view ChangeLog(log: LogPage, is_newest: Bool) {
  <section>
    <hgroup>
      <h2>"Changes to the truck and the people"</h2>
      <p>
        "A captain could single someone out by changing who is qualified, who is in the brigade or who is a captain. So everyone sees each change."
      </p>
    </hgroup>
    if log.changes.is_empty() { <p class="muted">"Nothing has been changed yet."</p> }
    <ul class="list log">
      for change in log.changes {
        <li>
          <div>
            // A direction mark in a name would turn the rest of the line back to front.
            {replace_control_chars(change.text)}
            if change.new_name is some(name) {
              <small class="renamed">
                "This captain is now called {replace_control_chars(name)}."
              </small>
            }
          </div>
          <small class="muted">{locale.date_time(change.at)}</small>
        </li>
      }
    </ul>
    <nav class="row" aria-label="Pages of the log">
      if not is_newest { <a href="/privacy">"Newest changes"</a> }
      if log.next is some(next) {
        <a href="/privacy?before={next}" class="end">"Older changes"</a>
      }
    </nav>
  </section>
}
