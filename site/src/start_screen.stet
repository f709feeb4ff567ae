// The first screen sends each person to their own. A newcomer waits here until they're let in.
import icons { Icon }
import router
import ../../src/account
import ./layout { Shell }

view StartScreen() at "/" in Shell {
  live me = await Server.account.me()

  task move_on {
    restart on @me.role

    match @me.role {
      :newcomer => {}
      :supporter => router.replace("/give")
      :runner => router.replace("/spikes")
      :coach | :head_coach => router.replace("/chains")
    }
  }

  if @me.role is :newcomer {
    <div class="empty">
      <Icon name={icons.hourglass}/>
      <h1>"Welcome, {@me.name}"</h1>
      <p>"A coach has to let you in, as a runner or a supporter. Tell them that you've joined."</p>
    </div>
  }
}
