// What the server saves, and the rules that it follows. Rows are held in memory, and each change is
// synced to a log on disk before the reply is sent.
import server/members
import server/private_rows { Private }
import server/saved_state
import server/store
import /share/plan { Year, year_in_finland }
import ./forest { Forest }
import ./roles { Role }
import ./rules

// A form shows the message that follows each `where`.
pub type UserName = Text
  where not it.is_blank() and it.char_count() <= 100, "Enter a name of up to 100 characters."

pub type State {
  // By user id. Show these to others, and not email addresses.
  pub names: store.Table<Text, UserName> = store.Table(),

  // By id, which is also each row's owner. A whole forest is one row, since a rule about one stand
  // can depend on any other.
  pub forests: store.Table<Text, Private<Forest>, store.InMemory, ForestIndexes> = store.Table(),
}

pub State is store.Tables

pub fn State.save_forest(edit self, id: Str, take saved: Forest) {
  @forests.put(id, Private(id, saved))
}

pub data ForestIndexes { person: store.Index<Text> }

pub ForestIndexes is store.Indexes<Text, Private<Forest>> {
  fn add_keys(edit self, _id: Text, stored: Private<Forest>) {
    saved = stored.read_for_index(@person)
    for id in saved.owner_ids { @person.add(id) }
    if not saved.owner_ids.has(saved.surveyor_id) { @person.add(saved.surveyor_id) }
  }
}

pub const database = saved_state.Database<State>.new()

// Users sign in with an email address that they've shown is theirs. Their session is in a cookie.
pub const store_options: saved_state.Options = saved_state.Options {
  members: members.Options {
    token_transport: :cookie,
    names: :confirmed_emails,
    top_role: Role.admin.rank(),  // so that an admin who leaves can be removed by another
  },
}

pub State is saved_state.Stored {
  keeps_members = true
  keeps_jobs = true
  staff_role = Role.surveyor.rank()  // The lowest rank for an export that takes `Staff`.

  // This runs after every change, whichever mutation, job or sign-up made it. If a rule is broken,
  // nothing is saved. rules.stet spells out those about a forest.
  fn rules(before: State, after: State, edit tx: saved_state.Tx) {
    State { names, forests } = after
    this_year = year_in_finland(tx.now)

    only_own_name = names.all_changes(before.names, (member_id, _, _) => member_id == tx.user_id)
    tx.guard_rule(
      "only staff can set someone else's name",
      only_own_name or tx.role >= Role.surveyor.rank(),
    )

    started_by_surveyor = forests.all_changes(before.forests, (_, was, now) => {
      was is not none or (opened(now) is some(new) and rules.may_start(new, tx.user_id, tx.role))
    })

    tx.guard_rule("only a surveyor can start a forest", started_by_surveyor)

    surveyor_keeps_records = all_edits(before, after, this_year, (was, now) => {
      rules.is_surveyor(was, tx.user_id, tx.role) or rules.has_same_records(was, now)
    })

    tx.guard_rule("only a forest's surveyor changes its records", surveyor_keeps_records)

    stands_are_owned = all_edits(before, after, this_year, (was, now) => {
      rules.has_owner_for_each_stand(now) or not rules.has_owner_for_each_stand(was)
    })

    tx.guard_rule("every stand belongs to one of the forest's owners", stands_are_owned)

    owners_choose = all_edits(
      before,
      after,
      this_year,
      (was, now) => rules.has_owners_choices(was, now, tx.user_id),
    )
    tx.guard_rule("only a stand's owner chooses its year", owners_choose)

    choices_fit = all_edits(
      before,
      after,
      this_year,
      (was, now) => rules.has_choices_that_fit(was, now, this_year),
    )
    tx.guard_rule("a chosen year hasn't passed, and keeps within the limit", choices_fit)

    own_agreement = all_edits(
      before,
      after,
      this_year,
      (was, now) => rules.agrees_only_for_self(was, now, tx.user_id),
    )
    tx.guard_rule("nobody agrees in someone else's name", own_agreement)

    terms_are_agreed = all_edits(
      before,
      after,
      this_year,
      (was, now) => rules.has_agreed_terms(was, now, tx.user_id),
    )
    tx.guard_rule(
      "new terms have every owner's agreement, and the plan fits them",
      terms_are_agreed,
    )
  }
}

// Whether `rule` is true of each forest that a change has edited, as it was and as it is now.
// In the first, any cut whose year has passed already counts as made.
fn all_edits(
  before: State,
  after: State,
  this_year: Year,
  rule: fn(Forest, Forest) -> Bool,
) -> Bool {
  after.forests.all_changes(before.forests, (_, old_row, new_row) => {
    (some(was), some(now)) = (opened(old_row), opened(new_row)) else return true
    rule(was.as_of(this_year), now)
  })
}

// The rules have to look inside every forest. main.stet claims that nothing else calls this.
fn opened(stored: Private<Forest>?) -> Forest? {
  row = try stored
  row.read(private_rows.read_as(row.owner))
}
