// The frame around the screens of someone who is signed in.
import icons { Icon }
import router
import widgets/dialog
import widgets/toasts
import ../../src/account
import ./layout { Layout }

pub view Shell(children: view()) in Layout {
  live name = await Server.account.my_name()
  live is_organizer = await Server.account.is_staff()

  // A gate that one organizer closes shows on every open screen at once.
  task live { await Server.follow_changes() }

  <div class="shell">
    <header>
      <a class="brand" href="/"><Icon name={icons.tent}/>"Wristbands and Gates"</a>
      if @is_organizer {
        <nav>
          <NavLink section="map"><Icon name={icons.map}/>"Map"</NavLink>
          <NavLink section="crews"><Icon name={icons.hard_hat}/>"Crews"</NavLink>
          <NavLink section="gates"><Icon name={icons.door_open}/>"Gates"</NavLink>
          <NavLink section="zones"><Icon name={icons.land_plot}/>"Zones"</NavLink>
          <NavLink section="people"><Icon name={icons.users}/>"People"</NavLink>
          <NavLink section="activity"><Icon name={icons.history}/>"Activity"</NavLink>
        </nav>
      }
      <div class="row end">
        <a class="own-name" href="/account" aria-label="Your account">{@name}</a>
        <button class="ghost small" on.click={Server.sign_out("/")}>"Sign out"</button>
      </div>
    </header>
    <main class="flow">children()</main>
  </div>
  <dialog.ConfirmDialog/>
  <toasts.ToastList/>
}

view NavLink(section: Str, children: view()) {
  <a href="/{section}" aria-current={if router.segments().first() == section { "page" }}>
    children()
  </a>
}
