// The two ways in which a party can answer a review. Every member reads a reply, and only staff and
// the party's own people read a dispute.
pub type Answer = reply | dispute
