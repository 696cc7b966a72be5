// A trip goes through these in order, and never goes back.
pub type Stage = upcoming | arrived | reviewed
