// A trip goes through these in order, and never goes back.
pub type Stage = upcoming | arrived | reviewed

// The desk lists the next guests to come first, and otherwise the latest to have come.
pub fn Stage.usual_order(self) -> Text {
  if self is :upcoming { "arrives_on" } else { "-arrives_on" }
}
