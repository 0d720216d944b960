// What a circle is told about those who join it.
import ../../src/notices { Notice }
import ./dates

// Each name is in a bdi, so that one which changes the direction of text can't reorder the rest.
pub view NoticeCard(notice: Notice) {
  <article class="card stack notice" tabindex="-1">
    <h2><bdi>{notice.name}</bdi> " joined your circle"</h2>
    <p>"Their address is " <strong>{notice.email}</strong> "."</p>
    <p>
      "They joined on {dates.full(dates.local(notice.joined_at))}, when "
      <bdi>{notice.host_name}</bdi>
      " was the host."
    </p>
    if notice.has_left { <p>"They have since gone."</p> }
    <div class="row">
      <button
        aria-label="Got it, about {notice.email}"
        on.click={await Server.notices.clear(notice.circle_id, notice.newcomer_id, notice.number)}
      >
        "Got it"
      </button>
    </div>
  </article>
}
