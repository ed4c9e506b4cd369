// The surveyor adds a forest's owners, and removes them.
import calls
import server/backend { After, Staff, Tx }
import server/members
import server/password_reset
import ./access
import ./account
import ./account { UserName }
import ./account_mail
import ./entries
import ./forest { max_owners }
import ./state { Author, State, database, follows_rules, is_one_logged_edit }

// Adds whoever has that address, and invites them if nobody has. Checking the mail settings needs a
// port, which a transaction can't use, so NewOwner's `save` is the transaction.
export mutation add(_: Staff, id: Text, name: UserName, email: Text) -> After<NewOwner, Bool> {
  After(NewOwner { forest_id: id, name, email: email.trim(), can_mail: account_mail.can_send() })
}

data NewOwner { forest_id: Text, name: UserName, email: Text, can_mail: Bool }

NewOwner is backend.Change {
  // Returns whether they were sent an invitation.
  fn save(self, staff: Staff, edit db: State, edit tx: Tx) -> Bool {
    // This comes first, so that only the forest's surveyor gets as far as an invitation.
    _ = access.forest_to_change(db, tx, @forest_id, :survey)
    known = tx.members.by_name(@email)
    member = known else @invite(staff, edit db, edit tx)
    if member.disabled {
      fail calls.invalid("That account has been disabled.", field: "email")
    }

    add_owner(edit db, edit tx, @forest_id, member.id)
    known is none
  }
}

fn add_owner(edit db: State, edit tx: Tx, id: Str, owner_id: Str) {
  claim if succeeds { follows_rules(old db, db, Author.of(tx)) }
  claim if succeeds { is_one_logged_edit(old db, db, id, Author.of(tx)) }

  var saved = access.forest_to_change(db, tx, id, :survey)
  name = account.name_of(db, owner_id)
  if saved.owner_ids.has(owner_id) {
    fail calls.invalid("{name} is already an owner here.", field: "email")
  }

  if saved.owner_ids.size >= max_owners {
    fail calls.invalid("A forest can have up to {max_owners} owners.")
  }

  saved.owner_ids.push(owner_id)
  db.save_forest(edit tx, id, saved, entries.added_owner(name))
}

fn NewOwner.invite(self, staff: Staff, edit db: State, edit tx: Tx) -> members.Member {
  if not @can_mail {
    fail calls.invalid(
      "Nobody has that address, and this site can't send invitations yet.",
      "email",
    )
  }

  member = password_reset.invite(edit tx, @email, members.as_staff(staff), database)
  db.names.put(member.id, @name)
  member
}

export mutation remove(_: Staff, edit db: State, edit tx: Tx, id: Text, owner_id: Text) {
  var saved = access.forest_to_change(db, tx, id, :survey)
  if not saved.owner_ids.has(owner_id) { fail calls.not_found("They're no longer an owner here.") }
  name = account.name_of(db, owner_id)
  if saved.plan.stands.any((_, stand) => stand.owner_id == owner_id) {
    fail calls.invalid("{name} still has stands here. Give those to another owner first.")
  }

  saved.owner_ids.retain(other => other != owner_id)
  db.save_forest(edit tx, id, saved, entries.removed_owner(name))
  tx.withhold_stored_responses(owner_id)
}
