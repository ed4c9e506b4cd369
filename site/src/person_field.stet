// The choice of one person. Two people can share a name, so each is shown with their address.

pub data Choice { key id: Text, name: Text, email: Text }

// `blank` is the label of the option that picks nobody.
pub view PersonField(
  label: Str,
  blank: Str,
  choices: List<Choice>,
  chosen_email: Text?,
  ...select,
) {
  <div>
    <label>
      {label}
      <select ...>
        <option value="">{blank}</option>
        for person in choices {
          <option value={person.id}>"{person.name} ({person.email})"</option>
        }
      </select>
    </label>

    // The field cuts a long name short, and the address with it.
    if chosen_email is some(email) { <small class="person chosen-person muted">{email}</small> }
  </div>
}
