// The frame around the screens for volunteers and staff.
import avatar { Avatar }
import icons { Icon }
import router
import ../../src/account
import ./layout { Layout }

pub view TeamFrame(children: view()) in Layout {
  live name = await Server.account.my_name()
  live is_staff = await Server.account.is_staff()
  live is_admin = await Server.account.is_admin()

  <div class="shell side">
    <header>
      <a class="brand" href="/team"><Icon name={icons.paw_print}/>"Fair Turns"</a>
      <nav>
        <NavLink to="/team" icon={icons.sun} label="Today"/>
        <NavLink to="/team/animals" icon={icons.dog} label="Animals"/>
        if @is_staff {
          <NavLink to="/team/enquiries" icon={icons.inbox} label="Enquiries"/>
        }
        <NavLink to="/team/shares" icon={icons.scale} label="Shares"/>
        if @is_staff { <NavLink to="/people" icon={icons.users} label="People"/> }
        if @is_admin {
          <NavLink to="/team/settings" icon={icons.settings} label="Settings"/>
        }
        <NavLink to="/" icon={icons.heart} label="Public page"/>
      </nav>
      <div class="row">
        <a class="me" href="/account" aria-label="Your account">
          <Avatar name={@name}/>
          <span class="wide-only">{@name}</span>
        </a>
        <button class="ghost small end" on.click={Server.sign_out("/")}>"Sign out"</button>
      </div>
    </header>
    <main class="flow">children()</main>
  </div>
}

view NavLink(to: Href, icon: icons.Drawing, label: Str) {
  live path = "/{router.segments().join("/")}"
  live is_current = @path == "{to}" or ("{to}" != "/team" and @path.starts_with("{to}/"))

  <a href={to} aria-current={if @is_current { "page" }}>
    <Icon name={icon}/>{label}
  </a>
}
