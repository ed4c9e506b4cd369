// What has happened in a forest, newest first, with the notes that people have left.
import avatar { Avatar }
import widgets/relative_time { RelativeTime }
import ../../src/forests
import ../../src/logbook { ShownEntry }
import ./forest_frame { ForestFrame, Person }
import ./layout { Shell }

view LogbookScreen(id: Text, before: Text? = none) at "/forests/{id}/logbook" in Shell {
  live forest = await Server.forests.one(id)
  live page = await Server.logbook.list(id, before)

  <ForestFrame forest={@forest} section={:logbook}>
    <div class="with-aside">
      <section class="stack">
        <h2>"Logbook"</h2>
        <ul class="list logbook">
          for entry in @page.entries { <EntryRow entry={entry}/> }
        </ul>
        <nav class="row" aria-label="Pages">
          if before is not none { <a href="/forests/{id}/logbook">"Newest entries"</a> }
          if @page.next is some(next) {
            <a class="end" href="/forests/{id}/logbook?before={next}">"Older entries"</a>
          }
        </nav>
      </section>
      <aside class="first-on-phone"><NoteForm forest_id={id}/></aside>
    </div>
  </ForestFrame>
}

view EntryRow(entry: ShownEntry) {
  <li>
    <Avatar name={entry.author}/>
    <div>
      <p>
        <Person email={entry.email}><strong>{entry.author}</strong></Person>
        if entry.is_note { " left a note:" } else { " {entry.text}." }
      </p>
      if entry.is_note { <blockquote>{entry.text}</blockquote> }
      <small><RelativeTime at={entry.at} is_past={true}/></small>
    </div>
  </li>
}

view NoteForm(forest_id: Text) {
  <form
    class="card"
    on.submit={
      await Server.logbook.add_note(forest_id, form)
      form.reset()
    }
  >
    <label>
      "A note for the neighbors"
      <textarea
        name="note"
        rows="3"
        required
        placeholder="Could stand 7 wait until 2036?"
      ></textarea>
      <small>"Everyone in this forest can read it, and it can't be taken back."</small>
    </label>
    <footer><button class="primary">"Leave note"</button></footer>
  </form>
}
