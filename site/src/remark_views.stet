// Remarks, which the page calls notes in the margin.
import time { Date }
import widgets/dialog
import widgets/relative_time { RelativeTime }
import ../../src/remarks { ShownRemark }
import ./dates

pub view Margin(circle_id: Str, date: Date, notes: [ShownRemark]) {
  <section>
    <h2>"In the margin"</h2>
    <p class="muted">
      "Give away all you like. Only friends who have solved this puzzle can read it."
    </p>
    <ul class="notes">
      for note in notes { <Note note={note}/> }
    </ul>
    <form
      key={date}
      on.submit={
        await Server.remarks.add(circle_id, date, form)
        form.reset()
      }
    >
      <div>
        <label>
          "Leave a note"
          <textarea name="text" required placeholder="That 14 across was wicked."></textarea>
        </label>
      </div>
      <button class="primary">"Add my note"</button>
    </form>
  </section>
}

view Note(note: ShownRemark) {
  <li tabindex="-1" class.mine={note.is_mine}>
    <blockquote>{note.text}</blockquote>
    <small>
      <span>"{note.author}, " <RelativeTime at={note.written_at} is_past={true}/></span>
      if note.may_erase {
        <button
          class="link"
          aria-label="Erase “{note.text}”"
          on.click={
            if await dialog.confirm(
              if note.is_mine { "Erase this note?" } else { "Erase this note by {note.author}?" },
              detail: note.text,
              accept: "Erase it",
              is_destructive: true,
            ) {
              await Server.remarks.erase(note.id)
            }
          }
        >
          "Erase"
        </button>
      }
    </small>
  </li>
}

pub view LatestNotes(notes: [ShownRemark]) {
  if not notes.is_empty() {
    <section>
      <h2>"In the margin"</h2>
      <ul class="notes">
        for note in notes {
          <li>
            <blockquote>{note.text}</blockquote>
            <small>
              <span>
                "{note.author}, about the puzzle of "
                <a href="/puzzles/{note.date}">{dates.short(note.date)}</a>
              </span>
            </small>
          </li>
        }
      </ul>
    </section>
  }
}
