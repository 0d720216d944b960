// The front page.
import ../../src/account
import ../../src/circles
import ../../src/invitations
import ./dates
import ./entry_form { EntryForm }
import ./layout { Field, Shell }
import ./newcomer { Newcomer }

view Home() at "/" in Shell {
  live profile = await Server.account.profile()
  live circle = await Server.circles.mine()
  live received = await Server.invitations.received()

  if @circle is some(circle) {
    <header class="masthead"><h1>{circle.details.name}</h1><p>{circle.details.paper}</p></header>
    <EntryForm>
      <h2>"Finished a puzzle?"</h2>
      <Field
        label="The puzzle's date"
        name="date"
        type="date"
        value={dates.today}
        max={dates.today}
        required
      />
    </EntryForm>
  } else {
    <Newcomer profile={@profile} received={@received}/>
  }
}
