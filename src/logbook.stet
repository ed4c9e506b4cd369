// Each forest's logbook says who did what, and has the notes that people leave for each other.
import server/backend { Request, Tx, User }
import ./access
import ./account
import ./state { database, Entry, State }

pub type Note = Text
  where not it.is_blank() and it.char_count() <= 1_000, "Write a note of up to 1,000 characters."

pub data ShownEntry {
  key id: Text,
  at: Moment,
  author: Text,
  email: Text,
  text: Text,
  is_note: Bool,
}

// `next` is what to pass as `before` for the older entries, if there are any.
pub data EntryPage { entries: List<ShownEntry>, next: Text? }

const page_size = 50

// Gives the newest entries first.
export query list(request: Request, user: User, id: Text, before: Text?) -> EntryPage {
  page = database.read(request, db => access.logbook(db, user, id, before else "", page_size))
  entries = page.items.map(((entry_id, entry)) => ShownEntry {
    id: entry_id,
    at: entry.at,
    author: account.name_of(database.state(), entry.author_id),
    email: account.address_of(entry.author_id),
    text: entry.text,
    is_note: entry.is_note,
  })

  EntryPage { entries, next: page.next }
}

export mutation add_note(edit db: State, edit tx: Tx, id: Text, note: Note) {
  _ = access.forest_to_change(db, tx, id, :leave_note)
  db.write_in_logbook(edit tx, id, note.trim(), is_note: true)
}
