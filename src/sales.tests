import server/scenarios
import ./account { joined }
import ./main { play }
import ./market { add_party, new_sale, open_market }
import ./people { invited }

with scenarios

test "only someone who works for a reseller records a sale" {
  play(() => {
    market = open_market()
    for outsider in [
      joined("dewi"),
      invited("joko", party_id: market.ids.courier).0,
      market.admin,
    ] {
      expect outsider.send(Server.sales.record(new_sale(market.ids, "budi"))) fails e
        and e.message == "Only a reseller can record a sale."
    }
  })
}

test "a sale needs a real maker and a real courier" {
  play(() => {
    market = open_market()
    ids = market.ids
    for wrong in [
      Trio { ..ids, maker: ids.courier },
      Trio { ..ids, courier: ids.reseller },
      Trio { ..ids, maker: "" },
    ] {
      expect market.sari.send(Server.sales.record(new_sale(wrong, "dewi"))) fails e
        and e.message == "That partner isn't taking new sales. Choose another."
    }
  })
}

test "a reseller can't sell to herself or to a colleague" {
  play(() => {
    market = open_market()
    _ = invited("tini", party_id: market.ids.reseller)
    for buyer in ["sari", "SARI", "tini"] {
      expect market.sell(buyer) fails e and e.message.starts_with("The buyer can't be you")
    }
  })
}

test "a sale's buyer is shown to its reseller and the staff, and not to its maker or a rival" {
  play(() => {
    market = open_market()
    id = market.sell("dewi")
    for insider in [market.sari, market.admin] {
      expect insider.send(Server.sales.one(id)).buyer_email == "dewi@example.com"
      expect insider.send(Server.sales.ledger(market.ids.reseller)).sales.size == 1
    }

    rival = add_party(market.admin, :reseller, "Toko Rina")
    for outsider in [
      invited("rina", party_id: rival).0,
      invited("nenek", party_id: market.ids.maker).0,
    ] {
      expect outsider.send(Server.sales.one(id)) fails e and e.kind is :not_found
      expect outsider.send(Server.sales.ledger(market.ids.reseller)) fails e
        and e.kind is :forbidden
    }
  })
}
