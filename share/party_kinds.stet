// The three kinds of party that take part in every sale.
pub type PartyKind = maker | reseller | courier
