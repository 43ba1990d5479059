// The frame around the screens that need an account.
import avatar { Avatar }
import icons { Icon }
import router
import ../../src/account
import ../../src/brigade
import ../../src/notices
import ../../src/requests
import ./layout { Layout }

pub view Shell(children: view()) in Layout {
  live me = await Server.account.me()
  live settings = await Server.brigade.current()
  live inbox = await Server.requests.inbox()
  live notice_count = await Server.notices.count()

  task live { await Server.follow_changes() }

  <div class="shell side">
    <header class="dark">
      <a class="brand" href="/"><Icon name={icons.flame}/>{@settings.name}</a>
      <nav>
        <NavLink href="/" section="week"><Icon name={icons.calendar_check}/>"My week"</NavLink>
        <NavLink href="/requests" section="requests">
          <Icon name={icons.hand_helping}/>
          "Requests"
          if not @inbox.waiting.is_empty() { <span class="count">"{@inbox.waiting.size}"</span> }
        </NavLink>
        if @me.role is :captain {
          <NavLink href="/cover" section="cover"><Icon name={icons.siren}/>"Cover"</NavLink>
          <NavLink href="/truck" section="truck"><Icon name={icons.truck}/>"Truck"</NavLink>
          <NavLink href="/brigade" section="brigade"><Icon name={icons.users}/>"Brigade"</NavLink>
        }
        <NavLink href="/privacy" section="privacy">
          <Icon name={icons.shield_check}/>
          "Privacy"
          if @notice_count > 0 { <span class="count">"{@notice_count}"</span> }
        </NavLink>
      </nav>
      <div class="row account">
        <a class="account-link person" href="/account" aria-label="Your account">
          <Avatar name={@me.name}/>
          <span class="wide-only">{@me.name}</span>
        </a>
        <button class="ghost icon" aria-label="Sign out" on.click={Server.sign_out("/")}>
          <Icon name={icons.log_out}/>
        </button>
      </div>
    </header>
    <main class="flow">children()</main>
  </div>
}

// `section` is the first segment of the addresses at which this link is the current one.
view NavLink(section: Str, children: view(), ...a) {
  live is_current = (router.segments().first() else "week") == section

  <a aria-current={if @is_current { "page" }} ...>
    children()
  </a>
}
