// The front page.
import ../../src/account
import ../../src/circles
import ./layout { Shell }
import ./newcomer { Newcomer }

view Home() at "/" in Shell {
  live profile = await Server.account.profile()
  live circle = await Server.circles.mine()

  if @circle is some(circle) {
    <header class="masthead"><h1>{circle.details.name}</h1><p>{circle.details.paper}</p></header>
  } else {
    <Newcomer profile={@profile}/>
  }
}
