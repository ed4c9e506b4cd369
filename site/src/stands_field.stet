// The choice of several stands, which are found by typing.
import widgets/combobox { MultiSelect, Option }
import ../../share/plan { Plan }

// `choices` and `chosen` are stands' ids. `typed` is the text that hasn't been picked, and the
// caller holds its save up while `notice` has something to say of that. The children go below.
pub view StandsField(
  id: HtmlName,
  label: Str,
  plan: Plan,
  choices: List<Int>,
  chosen: List<Int>,
  label_of: fn(Int) -> Text,
  edit typed: Text,
  on.change: List<Int>,
  children: view(),
  ...MultiSelect,
) {
  var resets = 0  // A form's reset would leave spaces in the field, so that starts it over.
  live all = options(plan.in_order(choices), label_of)
  live offered = @all.filter(it => it.label.lower_ascii().contains(@typed.trim().lower_ascii()))

  <div class="stands-field">
    <label for={id}>{label}</label>
    <MultiSelect
      key={@resets}
      id={id}
      chosen={options(chosen, label_of)}
      options={@offered}
      on.reset={if @typed != "" { (@typed, @resets) = ("", @resets + 1) }}
      on.search={@typed = value}
      on.change={on.change(value.filter_map(it => it.value.to_int()))}
      ...
    />
    children()
  </div>
}

fn options(ids: [Int], label_of: fn(Int) -> Text) -> List<Option> {
  ids.map(id => Option { value: "{id}", label: label_of(id) })
}

// A save would leave out a stand that's only typed.
pub fn notice(typed: Str) -> Text? {
  if typed.is_blank() { none } else { "Pick each stand from the list, or clear what's typed." }
}
