// Who sells trips to the lodge.
import unicode

pub type AgentName = Text
  where not unicode.trim(it).is_empty() and it.char_count() <= 60,
    "Enter the agent's name, in up to 60 characters."

// Who sold a guest their trip. `agent` has the id of one on the lodge's list, and `unlisted` has a
// name that the guest typed.
pub type Seller = agent(Text) | unlisted(AgentName) | direct

// The gaps put every unlisted agent's guests together, under this id.
pub const unlisted_id = "unlisted"
pub const direct_id = "direct"

pub fn Seller.group_id(self) -> Text {
  match self {
    :agent(id) => id
    :unlisted(_) => unlisted_id
    :direct => direct_id
  }
}
