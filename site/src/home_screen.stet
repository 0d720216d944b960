// The front page.
import calls
import time { Date }
import ../../share/wording
import ../../src/account
import ../../src/circles
import ../../src/invitations
import ../../src/matches { Standing }
import ../../src/notices
import ../../src/puzzles
import ../../src/remarks
import ../../src/waiting
import ./dates
import ./entry_form { EntryForm }
import ./headline_views { LatestResults }
import ./invitation_views { InvitationCard }
import ./layout { Field, Shell }
import ./newcomer { Newcomer }
import ./notice_views { NoticeCard }
import ./remark_views { LatestNotes }
import ./scoreboard { Scoreboard, state_of_play }
import ./waiting_views { WaitingPreview }

view Home() at "/" in Shell {
  live profile = await Server.account.profile()
  live circle = await Server.circles.mine()
  live received = await Server.invitations.received()
  live unread = await Server.notices.unread()
  live overview = await Server.matches.overview()
  live piles = await Server.waiting.piles(5)
  live notes = await Server.remarks.latest()

  if @circle is some(circle) {
    <header class="masthead">
      <h1>{circle.details.name}</h1>
      <p><span>{circle.details.paper}</span> <span>{dates.full(dates.today)}</span></p>
    </header>
    for notice in @unread key notice.number { <NoticeCard notice={notice}/> }
    for invitation in @received {
      <InvitationCard invitation={invitation} is_free={false}/>
    }
    <div class="spread">
      <div class="stack">
        <TodaysForm circle_id={circle.id}/>
        if not @overview.standings.is_empty() or @piles.set_aside.total > 0 {
          <WaitingPreview piles={@piles}/>
        }
      </div>
      <div class="stack">
        <Matches standings={@overview.standings} is_host={circle.is_host}/>
        <LatestNotes notes={@notes}/>
        <LatestResults headlines={@overview.latest}/>
      </div>
    </div>
  } else {
    <Newcomer profile={@profile} received={@received}/>
  }
}

view TodaysForm(circle_id: Str) {
  live todays = Server.puzzles.on(dates.today)

  var begun_on: Date? = none
  var is_date_chosen = false

  // `offered` is the date that the form fills in by itself. If the day ends while figures are being
  // typed there's none, since only the reader knows which puzzle they're for.
  live is_for_today = @todays?.mine is none and (@begun_on else dates.today) == dates.today
  live offered = if @is_for_today { some(dates.today) } else { none }

  fn note_typing() {
    dates.catch_up()
    if @begun_on is none { @begun_on = dates.today }
  }

  // A date that the form filled in is stale once it's no longer offered.
  fn check_date(date: Date) {
    if @is_date_chosen or date == @offered { return }
    await next_draw()  // That empties the field, which would take its message away.
    fail calls.invalid("It's a new day, so enter the puzzle's date.", field: "date")
  }

  <EntryForm circle_id={circle_id} on.check_date={await check_date(value)} on.input={note_typing()}>
    if @todays?.mine is some(mine) {
      <h2>"Finished an older one?"</h2>
      <p><a href="/puzzles/{dates.today}">"Today's is in"</a> ": {wording.summary(mine)}."</p>
    } else {
      <h2>"Finished a puzzle?"</h2>
    }
    <Field
      label="The puzzle's date"
      name="date"
      type="date"
      value={@offered}
      max={dates.today}
      required
      on.input={@is_date_chosen = true}
    />
  </EntryForm>
}

view Matches(standings: [Standing], is_host: Bool) {
  <section>
    <h2>"Your matches"</h2>
    if standings.is_empty() and is_host {
      <div class="empty">
        <p>
          "It takes two. Any puzzles that you enter meanwhile will be waiting for your friends."
        </p>
        <a class="button" href="/circle">"Invite a friend"</a>
      </div>
    }
    <ul class="matches">
      for standing in standings key standing.friend.id {
        <li class="card">
          <Scoreboard standing={standing}/>
          <div class="stack">
            <p>{state_of_play(standing)}</p>
            <a href="/matches/{standing.friend.id}">"Your match with {standing.friend.name}"</a>
          </div>
        </li>
      }
    </ul>
  </section>
}
