// In a MultiSelect, Enter picks the first option unless an arrow key has moved to another. So that
// Enter adds what she typed, the list can begin with a typed option, which is hidden and stands for
// the text in the field. That text is its label, and its value is empty, since an option whose
// value has already been chosen would be left out of the list.
import widgets/combobox { Option }

pub fn typed_option(typed: Str) -> Option { Option { value: "", label: typed } }

fn is_typed_option(option: Option) -> Bool { option.value.is_empty() }

// Returns the text that picking an option adds, whether it's a typed option or an ordinary one.
pub fn entry_of(option: Option) -> Text {
  if is_typed_option(option) { option.label } else { option.value }
}

// typed_option.css hides a typed option's row.
pub view OptionRow(option: Option) {
  <span class.typed-option={is_typed_option(option)}>{option.label}</span>
}
