// What the server saves, and the rules that it follows. Rows are held in memory, and each change is
// synced to a log on disk before the reply is sent.
import time
import server/members
import server/private_rows { Private }
import server/saved_state
import server/store
import /share/plan { year_in_finland }
import ./entries
import ./forest { Forest }
import ./roles { Role }
import ./rules
import ./rules { Declared, Rule }

// A form shows the message that follows each `where`.
pub type UserName = Text
  where not it.is_blank() and it.char_count() <= 100, "Enter a name of up to 100 characters."

// A note is in its author's own words. Any other text follows their name, as in "planned stand 4".
pub data Entry { at: Moment, author_id: Text, text: Text, is_note: Bool }

// What was declared in the latest change to a forest that could declare anything, and how many of
// those it has had.
data Declaration { count: Int, declared: Declared }

pub type State {
  // By user id. Two people can share a name, so it takes `account.address_of` to tell them apart.
  pub names: store.Table<Text, UserName> = store.Table(),

  // By id, which is also each row's owner. A whole forest is one row, since a rule about one stand
  // can depend on any other.
  pub forests: store.Table<Text, Private<Forest>, store.InMemory, ForestIndexes> = store.Table(),

  // By the forest's id and then the entry's. Each row's owner is its forest.
  pub logbook: store.Table<(Text, Text), Private<Entry>, store.InMemory, LogbookIndexes> =
    store.Table(),

  // By the forest's id. The rules can't see a request, so they read what its sender has declared
  // from here. It only counts in the change that wrote it.
  declarations: store.Table<Text, Declaration, store.Unsaved> = store.Table(),
}

pub State is store.Tables

// `text` is the logbook's entry, from entries.stet. Whatever the change was, this also ends each
// joint move whose stands are no longer as they were. Each caller proves the rules here, where
// little else is in view, and `State.rules` then only has to use that.
pub fn State.save_forest(edit self, edit tx: saved_state.Tx, id: Str, saved: Forest, text: Str) {
  proved require @may_save(Author.of(tx), id, saved, Declared {})
  claim follows_rules(old self, self, Author.of(tx))
  claim @has_saved(id, saved, none)
  claim is_logged_as(old self, self, id, tx.user_id)

  (kept, entry) = @after_lapses(saved, none, text)
  proof may_save_without_lapsed(self, Author.of(tx), id, saved, kept, Declared {})
  @put_forest(edit tx, id, kept, entry)
}

// For a change that may break or drop just the cuts in `declared`, or split the stand that it
// names. main.stet lists who may call it.
pub fn State.save_declared(
  edit self,
  edit tx: saved_state.Tx,
  id: Str,
  saved: Forest,
  text: Str,
  declared: Declared,
) {
  proved require @may_save(Author.of(tx), id, saved, declared)
  claim follows_rules(old self, self, Author.of(tx))
  claim @has_saved(id, saved, declared.split_id)
  claim @logbook.count_under(id) > (old @logbook).count_under(id)
  claim is_logged_as(old self, self, id, tx.user_id)

  (kept, entry) = @after_lapses(saved, declared.split_id, text)
  proof may_save_without_lapsed(self, Author.of(tx), id, saved, kept, declared)
  count = (@declarations.get(id)?.count else 0) + 1
  @declarations.put(id, Declaration { count, declared })
  @put_forest(edit tx, id, kept, entry)
}

// The forest without the moves that have lapsed, and the logbook's entry with word of those.
fn State.after_lapses(self, saved: Forest, split_id: Int?, text: Str) -> (Forest, Text) {
  claim identical(result.0, Forest { ..saved, moves: result.0.moves })
  claim result.0.has_moves_that_stand(saved, split_id)

  kept = saved.without_lapsed_moves(split_id)
  (kept, entries.with_lapses(self, text, saved, kept))
}

fn State.put_forest(edit self, edit tx: saved_state.Tx, id: Str, take saved: Forest, text: Str) {
  @forests.put(id, Private(id, saved))
  @write_in_logbook(edit tx, id, text)
}

pub fn State.write_in_logbook(
  edit self,
  edit tx: saved_state.Tx,
  id: Str,
  text: Str,
  is_note: Bool = false,
) {
  entry = Entry { at: tx.now, author_id: tx.user_id, text, is_note }
  @logbook.insert((id, tx.new_id()), Private(id, entry))
}

pub data ForestIndexes { person: store.Index<Text> }

pub ForestIndexes is store.Indexes<Text, Private<Forest>> {
  fn add_keys(edit self, _id: Text, stored: Private<Forest>) {
    saved = stored.read_for_index(@person)
    for id in saved.owner_ids { @person.add(id) }
    if not saved.owner_ids.has(saved.surveyor_id) { @person.add(saved.surveyor_id) }
  }
}

// The key is the forest's id, the author's, and the day in UTC.
pub data LogbookIndexes { day: store.Index<(Text, Text, time.Date)> }

pub LogbookIndexes is store.Indexes<(Text, Text), Private<Entry>> {
  fn add_keys(edit self, key: (Text, Text), stored: Private<Entry>) {
    entry = stored.read_for_index(@day)
    @day.add((key.0, entry.author_id, time.date(entry.at)))
  }
}

// Entries are kept in memory for good. This leaves one person room to record the largest forest,
// and to choose and move every year in it, on one day.
const max_daily_entries = 2_000

pub const database = saved_state.Database<State>.new()

// Users sign in with an email address that they've shown is theirs. Their session is in a cookie.
pub const store_options: saved_state.Options = saved_state.Options {
  members: members.Options {
    token_transport: :cookie,
    names: :confirmed_emails,
    top_role: Role.admin.rank(),  // so that an admin who leaves can be removed by another
  },
}

pub State is saved_state.Stored {
  keeps_members = true
  keeps_jobs = true
  staff_role = Role.surveyor.rank()  // The lowest rank for an export that takes `Staff`.

  // This runs after every change, whichever mutation, job or sign-up made it. If a rule is broken,
  // nothing is saved. rules.stet spells out those about a forest.
  fn rules(before: State, after: State, edit tx: saved_state.Tx) {
    State { names, forests, logbook, declarations: _ } = after

    may_name = names.all_changes(before.names, (member_id, _, _) => {
      if member_id == tx.user_id { return true }
      theirs = before.forests.all_with_key(it => it.person, member_id).values()
      rules.may_name_another(theirs.filter_map(row => opened(row)), tx.user_id, tx.role)
    })

    tx.guard_rule(
      "only an admin, or the surveyor of all their forests, names someone else",
      may_name,
    )

    start = forests.all_changes(before.forests, (_, was, now) => {
      was is not none or (opened(now) is some(new) and rules.may_start(new, tx.user_id, tx.role))
    })

    kept_start = tx.keeps_rule("only a surveyor can start a forest", start)
    proved require kept_start

    deletion = forests.all_changes(before.forests, (_, was, now) => {
      now is not none or (opened(was) is some(gone) and rules.may_delete(gone, tx.user_id, tx.role))
    })

    kept_deletion =
      tx.keeps_rule("only its surveyor can delete a forest, once it has no owners", deletion)
    proved require kept_deletion

    author = Author.of(tx)
    for rule in Rule.all {
      kept = tx.keeps_rule(rule.text, all_edits_keep(before, after, author, rule))
      proved require kept
    }

    is_logged = forests.all_changes(before.forests, (id, _, _) => {
      not forests.has(id) or logbook.count_under(id) > before.logbook.count_under(id)
    })

    kept_logged = tx.keeps_rule("each change to a forest is in its logbook", is_logged)
    proved require kept_logged

    is_fixed =
      logbook.all_changes(before.logbook, (key, was, _) => was is none or not forests.has(key.0))
    kept_fixed = tx.keeps_rule("the logbook is never changed", is_fixed)
    proved require kept_fixed

    // A forest's first entry is written as it's started, so `after` has to do for that one.
    is_own = logbook.all_changes(before.logbook, (key, _, now) => {
      entry = opened(now) else return true
      there = opened(before.forests.get(key.0) else forests.get(key.0) else return false)
      there is some(it) and rules.may_write(it, entry.author_id, author.user_id, author.rank)
    })

    kept_own =
      tx.keeps_rule("only someone in a forest writes in its logbook, in their own name", is_own)
    proved require kept_own

    tx.guard_rule(
      "nobody fills the server with logbook entries",
      is_within_daily_limit(before, after),
      message: "You've made 2,000 changes and notes in this forest today. Try again tomorrow.",
    )
  }

  // A start runs this too, so it covers rows that come from a backup or another release.
  fn invariants(before: State, after: State, edit checks: saved_state.Checks) {
    are_sound = after.forests.all_changes(before.forests, (_, _, now) => {
      saved = opened(now) else return true
      rules.has_sound_borders(saved.plan)
    })

    checks.guard_rule("every saved border joins two stands, and has the lower id first", are_sound)
  }
}

// Who makes a change, and when.
pub data Author { user_id: Text, rank: Int, at: Moment }

pub fn Author.of(tx: saved_state.Tx) -> Author {
  Author { user_id: tx.user_id, rank: tx.role, at: tx.now }
}

// Whether each forest that a change has edited keeps this rule.
fn all_edits_keep(before: State, after: State, author: Author, rule: Rule) -> Bool {
  claim if follows_rules(before, after, author) { result }

  after.forests.all_changes(before.forests, (id, old_row, new_row) => {
    (some(stored), some(now)) = (opened(old_row), opened(new_row)) else return true
    declared = newly_declared(before.declarations.get(id), after.declarations.get(id))
    change_to(stored, now, author, declared).keeps(rule)
  })
}

fn is_within_daily_limit(before: State, after: State) -> Bool {
  after.logbook.all_changes(before.logbook, (key, _, now) => {
    entry = opened(now) else return true
    after.logbook.count_by(it => it.day, (key.0, entry.author_id, time.date(entry.at)))
      <= max_daily_entries
  })
}

fn newly_declared(before: Declaration?, after: Declaration?) -> Declared {
  if after is some(latest) and latest.count != before?.count {
    latest.declared
  } else {
    Declared {}
  }
}

fn change_to(stored: Forest, now: Forest, author: Author, declared: Declared) -> rules.Change {
  Author { user_id, rank, at } = author
  this_year = year_in_finland(at)
  rules.Change { was: stored.as_of(this_year), now, user_id, rank, this_year, declared }
}

// For a mutation's proofs.
pub fn change_by(tx: saved_state.Tx, was: Forest, now: Forest, declared: Declared) -> rules.Change {
  rules.Change {
    was,
    now,
    user_id: tx.user_id,
    rank: tx.role,
    this_year: year_in_finland(tx.now),
    declared,
  }
}

pub spec fn State.stored(self, id: Str) -> Forest? { opened(@forests.row(id)) }

// It's stored just as it is, but for the moves that have lapsed.
pub spec fn State.has_saved(self, id: Str, saved: Forest, split_id: Int?) -> Bool {
  @stored(id) is some(kept)
    and identical(kept, Forest { ..saved, moves: kept.moves })
    and kept.has_moves_that_stand(saved, split_id)
}

// Each forest that was edited went through a change that's allowed.
pub spec fn follows_rules(before: State, after: State, author: Author) -> Bool {
  opaque
  every id: Text {
    if after.stored(id) is some(now) {
      declared = newly_declared(before.declarations.row(id), after.declarations.row(id))
      identical(after.forests.row(id), before.forests.row(id))
        or (before.may_save(author, id, now, declared)
          and rules.has_no_lapsed_move(now, declared.split_id))
    }
  }
}

// Any new entry is in that forest's logbook, and by that user. The rule about who writes there
// needs this.
pub spec fn is_logged_as(before: State, after: State, id: Str, user_id: Str) -> Bool {
  every key: (Text, Text) {
    identical(after.logbook.row(key), before.logbook.row(key))
      or (key.0 == id
        and opened(after.logbook.row(key)) is some(entry)
        and entry.author_id == user_id)
  }
}

// Someone who is in that forest has edited it and no other, and has added to its logbook. With
// `follows_rules`, that's all that `State.rules` needs to know of a mutation.
pub spec fn is_one_logged_edit(before: State, after: State, id: Str, author: Author) -> Bool {
  before.stored(id) is some(there)
    and rules.may_write(there, author.user_id, author.user_id, author.rank)
    and after.forests.has(id)
    and after.logbook.count_under(id) > before.logbook.count_under(id)
    and is_logged_as(before, after, id, author.user_id)
    and (every other: Text {
      other == id or identical(after.forests.row(other), before.forests.row(other))
    })
    and every key: (Text, Text) {
      before.logbook.row(key) is none or identical(after.logbook.row(key), before.logbook.row(key))
    }
}

spec fn State.may_save(self, author: Author, id: Str, now: Forest, declared: Declared) -> Bool {
  if @stored(id) is some(stored) and change_to(stored, now, author, declared) returns change {
    change.is_allowed()
  }
}

proof fn may_save_without_lapsed(
  db: State,
  author: Author,
  id: Str,
  saved: Forest,
  kept: Forest,
  declared: Declared,
) {
  require db.may_save(author, id, saved, declared)
  require identical(kept, Forest { ..saved, moves: kept.moves })
    and kept.has_moves_that_stand(saved, declared.split_id)
  claim db.may_save(author, id, kept, declared)
    and rules.has_no_lapsed_move(kept, declared.split_id)

  if db.stored(id) is some(stored) and change_to(stored, saved, author, declared) returns change {
    rules.lapsing_is_allowed(change, kept)
  }
}

// The rules have to look inside every forest. main.stet claims that nothing else calls this.
fn opened<T: Copy + Owned>(stored: Private<T>?) -> T? {
  row = try stored
  row.read(private_rows.read_as(row.owner))
}
