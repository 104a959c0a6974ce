// The three kinds of party that take part in every sale.
pub type PartyKind = maker | reseller | courier

// One value for each of a sale's parties.
pub data Trio<T: Owned> { maker: T, reseller: T, courier: T }

pub fn Trio.of<T: Owned + Copy>(self, kind: PartyKind) -> T {
  match kind {
    :maker => @maker
    :reseller => @reseller
    :courier => @courier
  }
}

pub fn Trio.has<T: Owned + Equal>(self, value: T) -> Bool {
  @maker == value or @reseller == value or @courier == value
}
