// A forest is a group of adjoining parcels that are planned together.

pub const max_owners = 100

// A form shows the message that follows each `where`.
pub type ForestName = Text
  where not it.is_blank() and it.char_count() <= 60, "Enter a name of up to 60 characters."

pub data Forest { name: ForestName, surveyor_id: Text, owner_ids: List<Text> = [] }
