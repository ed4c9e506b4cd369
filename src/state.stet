// What the server saves, and the rules that it follows. Rows are held in memory, and each change is
// synced to a log on disk before the reply is sent.
import server/members
import server/private_rows { Private }
import server/saved_state
import server/store
import /share/plan { year_in_finland }
import ./forest { Forest }
import ./roles { Role }
import ./rules

// A form shows the message that follows each `where`.
pub type UserName = Text
  where not it.is_blank() and it.char_count() <= 100, "Enter a name of up to 100 characters."

// A note is in its author's own words. Any other text follows their name, as in "planned stand 4".
pub data Entry { at: Moment, author_id: Text, text: Text, is_note: Bool }

pub type State {
  // By user id. Show these to others, and not email addresses.
  pub names: store.Table<Text, UserName> = store.Table(),

  // By id, which is also each row's owner. A whole forest is one row, since a rule about one stand
  // can depend on any other.
  pub forests: store.Table<Text, Private<Forest>, store.InMemory, ForestIndexes> = store.Table(),

  // By the forest's id and then the entry's. Each row's owner is its forest.
  pub logbook: store.Table<(Text, Text), Private<Entry>> = store.Table(),

  // By the forest's id. The rules can't see a request, so they tell that the surveyor has confirmed
  // a survey by this count going up in the same change.
  confirmations: store.Table<Text, Int, store.Unsaved> = store.Table(),
}

pub State is store.Tables

// `deed` says what the user did, for the logbook.
pub fn State.save_forest(
  edit self,
  edit tx: saved_state.Tx,
  id: Str,
  take saved: Forest,
  deed: Str,
) {
  @forests.put(id, Private(id, saved))
  @write_in_logbook(edit tx, id, deed)
}

pub fn State.write_in_logbook(
  edit self,
  edit tx: saved_state.Tx,
  id: Str,
  text: Str,
  is_note: Bool = false,
) {
  entry = Entry { at: tx.now, author_id: tx.user_id, text, is_note }
  @logbook.insert((id, tx.new_id()), Private(id, entry))
}

// Lets this change break a planned cut in that forest. main.stet lists who may call it.
pub fn State.confirm_survey(edit self, id: Str) {
  @confirmations.put(id, (@confirmations.get(id) else 0) + 1)
}

pub data ForestIndexes { person: store.Index<Text> }

pub ForestIndexes is store.Indexes<Text, Private<Forest>> {
  fn add_keys(edit self, _id: Text, stored: Private<Forest>) {
    saved = stored.read_for_index(@person)
    for id in saved.owner_ids { @person.add(id) }
    if not saved.owner_ids.has(saved.surveyor_id) { @person.add(saved.surveyor_id) }
  }
}

pub const database = saved_state.Database<State>.new()

// Users sign in with an email address that they've shown is theirs. Their session is in a cookie.
pub const store_options: saved_state.Options = saved_state.Options {
  members: members.Options {
    token_transport: :cookie,
    names: :confirmed_emails,
    top_role: Role.admin.rank(),  // so that an admin who leaves can be removed by another
  },
}

pub State is saved_state.Stored {
  keeps_members = true
  keeps_jobs = true
  staff_role = Role.surveyor.rank()  // The lowest rank for an export that takes `Staff`.

  // This runs after every change, whichever mutation, job or sign-up made it. If a rule is broken,
  // nothing is saved. rules.stet spells out those about a forest.
  fn rules(before: State, after: State, edit tx: saved_state.Tx) {
    State { names, forests, logbook, confirmations: _ } = after

    only_own_name = names.all_changes(before.names, (member_id, _, _) => member_id == tx.user_id)
    tx.guard_rule(
      "only staff can set someone else's name",
      only_own_name or tx.role >= Role.surveyor.rank(),
    )

    start = forests.all_changes(before.forests, (_, was, now) => {
      was is not none or (opened(now) is some(new) and rules.may_start(new, tx.user_id, tx.role))
    })

    kept_start = tx.keeps_rule("only a surveyor can start a forest", start)
    proved require kept_start

    deletion = forests.all_changes(before.forests, (_, was, now) => {
      now is not none or (opened(was) is some(gone) and rules.may_delete(gone, tx.user_id, tx.role))
    })

    kept_deletion =
      tx.keeps_rule("only its surveyor can delete a forest, once it has no owners", deletion)
    proved require kept_deletion

    records = all_edits(before, after, tx, it => it.respects_records())
    kept_records = tx.keeps_rule("only a forest's surveyor changes its records", records)
    proved require kept_records

    owned = all_edits(before, after, tx, it => it.keeps_stands_owned())
    kept_owned = tx.keeps_rule("every stand belongs to one of the forest's owners", owned)
    proved require kept_owned

    years = all_edits(before, after, tx, it => it.respects_owners_years())
    kept_years = tx.keeps_rule("only a stand's owner chooses its year", years)
    proved require kept_years

    limit = all_edits(before, after, tx, it => it.respects_limit())
    kept_limit = tx.keeps_rule("a chosen year hasn't passed, and keeps within the limit", limit)
    proved require kept_limit

    timing = all_edits(before, after, tx, it => it.respects_regrowth_and_reach())
    kept_timing =
      tx.keeps_rule("a chosen year is within 50 years, and after the stand has grown back", timing)
    proved require kept_timing

    consent = all_edits(before, after, tx, it => it.agrees_only_for_self())
    kept_consent = tx.keeps_rule("nobody agrees in someone else's name", consent)
    proved require kept_consent

    terms = all_edits(before, after, tx, it => it.has_agreed_terms())
    kept_terms =
      tx.keeps_rule("new terms have every owner's agreement, and the plan fits them", terms)
    proved require kept_terms

    proposal = all_edits(before, after, tx, it => it.respects_proposal())
    kept_proposal = tx.keeps_rule(
      "a proposal stands as it was made, until an owner or its maker ends it",
      proposal,
    )
    proved require kept_proposal

    agreement = all_edits(before, after, tx, it => it.keeps_others_agreement())
    kept_agreement = tx.keeps_rule("nobody takes away someone else's agreement", agreement)
    proved require kept_agreement

    borders = all_edits(before, after, tx, it => it.keeps_borders_sound())
    kept_borders = tx.keeps_rule("a border joins two stands, and has the lower id first", borders)
    proved require kept_borders

    fellings = all_edits(before, after, tx, it => it.records_no_future_cut())
    kept_fellings = tx.keeps_rule("no cut is recorded as made in a later year", fellings)
    proved require kept_fellings

    ids = all_edits(before, after, tx, it => it.reuses_no_stand_id())
    kept_ids = tx.keeps_rule("a stand's id is never used again", ids)
    proved require kept_ids

    asked = all_edits(before, after, tx, it => it.breaks_no_cut_unasked())
    kept_asked = tx.keeps_rule("a survey only breaks a planned cut once it's confirmed", asked)
    proved require kept_asked

    is_logged = forests.all_changes(before.forests, (id, _, _) => {
      not forests.has(id) or logbook.count_under(id) > before.logbook.count_under(id)
    })

    tx.guard_rule("each change to a forest is in its logbook", is_logged)
    is_fixed = logbook.all_old_rows(before.logbook, entry => not forests.has(entry.owner))
    tx.guard_rule("the logbook is never changed", is_fixed)
  }

  // A start runs this too, so it covers rows that come from a backup or another release.
  fn invariants(before: State, after: State, edit checks: saved_state.Checks) {
    are_sound = after.forests.all_changes(before.forests, (_, _, now) => {
      saved = opened(now) else return true
      rules.has_sound_borders(saved.plan)
    })

    checks.guard_rule("every saved border joins two stands, and has the lower id first", are_sound)
  }
}

// Whether `rule` is true of each forest that a change has edited.
fn all_edits(
  before: State,
  after: State,
  tx: saved_state.Tx,
  rule: fn(rules.Change) -> Bool,
) -> Bool {
  after.forests.all_changes(before.forests, (id, old_row, new_row) => {
    (some(saved), some(now)) = (opened(old_row), opened(new_row)) else return true
    this_year = year_in_finland(tx.now)
    rule(rules.Change {
      was: saved.as_of(this_year),
      now,
      user_id: tx.user_id,
      rank: tx.role,
      this_year,
      is_confirmed: after.confirmations.get(id) != before.confirmations.get(id),
    })
  })
}

// The rules have to look inside every forest. main.stet claims that nothing else calls this.
fn opened(stored: Private<Forest>?) -> Forest? {
  row = try stored
  row.read(private_rows.read_as(row.owner))
}
