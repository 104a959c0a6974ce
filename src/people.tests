import tasks
import test_tabs { css }
import server/scenarios { TestClient, anonymous, checkpoint, wait }
import ./account { mailed_code, signed_in }
import ./lookups { standing }
import ./main { play }
import ./market { Market, add_party, open_market, placing }
import ./parties { PartyDetails }
import ./reset
import ./sales
import ./setup

// Returns someone whom the admin has invited, and their account's id.
pub fn invited(name: Str, role: Role = :member, party_id: Text? = none) -> (TestClient, Text) {
  (admin, since) = (signed_in("admin"), checkpoint())
  admin.send(Server.people.invite(name, "{name}@example.com", role, party_id))
  anonymous().send(Server.reset.set_password(mailed_code(name, since), "a-password"))
  (signed_in(name), id_of(admin, name))
}

pub fn id_of(staff: TestClient, name: Str) -> Text {
  everyone = staff.send(Server.people.list())
  copy (everyone.first_where(it => it.email == "{name}@example.com") else panic("not listed")).id
}

test "an admin invites someone as staff, demotes them, and disables them"
    with scenarios, test_tabs {
  play(() => {
    (office, since) = (signed_in("admin").open_tab("/account"), checkpoint())
    office.click("People")
    office.click("Invite someone")
    office.type("Their name", "ann")
    office.type("Their email", "ann@example.com")
    office.type("Their role", "staff")
    office.click("Send the invitation")
    anonymous().send(Server.reset.set_password(mailed_code("ann", since), "a-password"))

    ann = signed_in("ann")
    expect ann.send(Server.people.list()).size == 2
    office.click("Actions for ann@example.com")
    office.click(test_tabs.role(:menuitemradio, "Member"))
    expect ann.send(Server.people.list()) fails e and e.kind is :forbidden
    office.click("Actions for ann@example.com")
    office.click("Disable")
    expect ann.send(Server.people.list()) fails e and e.kind is :signed_out
  })
}

test "staff can't give a role, or change their equals or an admin" with scenarios {
  play(() => {
    ((ann, _), _) = (invited("ann", :staff), invited("bo", :staff))
    inviting = Server.people.invite("cy", "cy@example.com", :staff)
    expect ann.send(inviting) fails e and e.kind is :forbidden
    for person in ann.send(Server.people.list()) {
      expect ann.send(Server.people.set_disabled(person.id, true)) fails e and e.kind is :forbidden
    }
  })
}

test "an admin can disable another, even the first, but not themselves" with scenarios {
  play(() => {
    ((ann, ann_id), first) = (invited("ann", :admin), signed_in("admin"))
    ann.send(Server.people.set_disabled(id_of(ann, "admin"), true))
    expect first.send(Server.people.list()) fails e and e.kind is :signed_out
    expect ann.send(Server.people.set_disabled(ann_id, true)) fails e and e.kind is :forbidden
  })
}

test "staff say whom someone works for, and a member can't" with scenarios, test_tabs {
  play(() => {
    (admin, (ann, ann_id)) = (signed_in("admin"), invited("ann"))
    shop =
      admin.send(Server.parties.add(:reseller, PartyDetails { name: "Warung Ann", town: "Garut" }))
    expect ann.send(Server.people.set_workplace(ann_id, Edit<Text?>.of(none, shop))) fails e
      and e.kind is :forbidden
    expect admin.send(Server.people.set_workplace(ann_id, Edit<Text?>.of(none, "nobody"))) fails e
      and e.kind is :not_found

    office = admin.open_tab("/people")
    for typed in ["Warung Ann, Garut (Reseller)", ""] {
      office.click("Actions for ann@example.com")
      office.click("Choose their partner")
      office.type(css("dialog input"), typed)
      office.press("tab")
      office.click("Save")
      expect (ann.send(Server.account.me()).workplace?.id == shop) == (typed != "")
      expect office.has_text(css("tbody"), "Warung Ann") == (typed != "")
    }
  })
}

test "a withdrawn invitation leaves nobody working for its reseller" with scenarios {
  play(() => {
    admin = signed_in("admin")
    shop = admin.send(Server.parties.add(:reseller, PartyDetails { name: "Warung Ann", town: "" }))
    admin.send(Server.people.invite("Ann", "ann@example.com", :member, shop))
    expect not admin.send(Server.setup.steps_left()).has(:invite_reseller)
    id = id_of(admin, "ann")
    admin.send(Server.people.withdraw(id))
    expect admin.send(placing(id, shop, shop)) fails e and e.kind is :not_found
    expect admin.send(Server.setup.steps_left()).has(:invite_reseller)
  })
}

test "someone who is invited again with no partner doesn't get the first one's buyers"
    with scenarios {
  play(() => {
    market = open_market()
    id = market.sell("dewi")
    market.admin.send(Server.people.invite("Ann", "ann@example.com", :member, market.ids.reseller))
    wait(1m)
    (ann, _) = invited("ann")
    expect ann.send(Server.sales.one(id)) fails e and e.kind is :not_found
  })
}

test "an invitation gives just what its form said, whatever an earlier one did" with scenarios {
  set_time_limit(2m)
  play(() => {
    admin = signed_in("admin")
    (shop, courier) =
      (add_party(admin, :reseller, "Warung Ann"), add_party(admin, :courier, "Kilat"))
    choices: [(Name, Role, Text?)] = [
      ("Ann", :member, none),
      ("Amy", :staff, none),
      ("Ami", :member, shop),
      ("Ani", :member, courier),
    ]
    for (name, role, party_id) in [choices[each(0..4)], choices[each(0..4)]] {
      admin.send(Server.people.invite(name, "ann@example.com", role, party_id))
      [_, ann] = admin.send(Server.people.list()) else panic("there are two accounts")
      expect ann.name == name and ann.role == role and ann.workplace?.id == party_id
    }
  })
}

// ## Staff work for no party

const clear_role = "Staff and admins can't work for a partner. An admin has to clear their role first, by making them a member."
const clear_party = "Staff and admins can't work for a partner. Clear their partner first."

test "staff can't be given a party, and Sari is made staff only once hers is cleared"
    with scenarios {
  play(() => {
    Market { admin, ids, .. } = open_market()
    (sari_id, (_, ann_id)) = (id_of(admin, "sari"), invited("ann", :staff))
    (role, before) = (each(Role.staff, Role.admin), admin.send(Server.people.list()))
    for id in [id_of(admin, "admin"), ann_id] {
      expect admin.send(placing(id, none, ids.courier)) fails e and e.message == clear_role
    }

    expect admin.send(Server.people.set_role(sari_id, role)) fails e and e.message == clear_party
    expect admin.send(Server.people.list()) == before

    _ = admin.send(placing(sari_id, ids.reseller, none))
    admin.send(Server.people.set_role(sari_id, role))
    expect standing(admin, "sari") == (role, none)
  })
}

test "an invitation with both a role and a party is refused, and either can replace the other"
    with scenarios {
  play(() => {
    (admin, role) = (signed_in("admin"), each(Role.staff, Role.admin))
    (maker, since) = (add_party(admin, :maker, "Dapur Nenek"), checkpoint())
    with_both = Server.people.invite("Agus", "agus@example.com", role, maker)
    expect admin.send(with_both) fails e and e.message.contains("Clear the partner first")
    wait(1m)
    expect admin.send(Server.people.list()).size == 1 and since.outgoing_calls("MAIL").is_empty()

    choices: [(Role, Text?)] = [(:member, maker), (:staff, none), (:member, maker)]
    for (given, party_id) in choices {
      admin.send(Server.people.invite("Agus", "agus@example.com", given, party_id))
      expect admin.send(with_both) fails e and e.kind is :invalid
      expect standing(admin, "agus") == (given, party_id)
    }
  })
}

test "if someone is given a role and a party at the same moment, they get just one" with scenarios {
  set_time_limit(2m)
  play(() => {
    (admin, (clerk, _), (_, id)) = (signed_in("admin"), invited("clerk", :staff), invited("ann"))
    courier = add_party(admin, :courier, "Kilat")
    simulate(only: [], () => {
      statuses = tasks.map_index(2, i => if i == 0 {
        admin.post_call(Server.people.set_role(id, :staff)).status()
      } else {
        clerk.post_call(placing(id, none, courier)).status()
      })

      expect statuses.sorted() == [200, 400]
      expect standing(admin, "ann")
        == if statuses[0] == 200 { (Role.staff, none) } else { (Role.member, some(courier)) }
    })
  })
}

test "the list of people says which to clear first" with scenarios, test_tabs {
  play(() => {
    office = open_market().admin.open_tab("/people")
    office.click("Actions for sari@example.com")
    office.click(test_tabs.role(:menuitemradio, "Staff"))
    expect office.has_text(css("body"), clear_party)

    office.click("Actions for admin@example.com")
    office.click("Choose their partner")
    office.type(css("dialog input"), "Kilat (Courier)")
    office.press("tab")
    office.click("Save")
    expect office.has_text(css("dialog"), clear_role)
  })
}

// ## An address that can't be mailed

test "an invitation to an address with a % is refused at its field, and one with a + is mailed"
    with scenarios, test_tabs {
  play(() => {
    (admin, since) = (signed_in("admin"), checkpoint())
    (office, before) = (admin.open_tab("/people"), admin.send(Server.people.list()))
    office.click("Invite someone")
    office.type("Their name", "Ann")
    office.type("Their email", each("a%b@example.com", "a!b@example.com"))
    office.click("Send the invitation")
    expect admin.send(Server.people.list()) == before
    expect office.is_visible("That isn't a valid email address.")
    expect office.attribute("Their email", "aria-invalid") == "true"

    office.type("Their email", "a+b@example.com")
    office.click("Send the invitation")
    anonymous().send(Server.reset.set_password(mailed_code("a+b", since), "a-password"))
    expect since.outgoing_calls("MAIL").size == 1
  })
}

// Each has one odd character where `pattern` has a *.
fn odd_addresses(pattern: Str) -> List<Text> {
  odd_characters = List.filled_by(95, i => Text("{Char(u8(32 + i))}")) + ["é", "％", "。", "\n", ""]
  odd_characters.map(character => pattern.replace("*", character))
}

test "an address that can join is invited and mailed, and any other is refused at its field"
    with scenarios {
  set_time_limit(5m)
  play(() => {
    admin = signed_in("admin")
    for address in odd_addresses(each("a*b@example.com", "*@example.com", "a=*@x.id", "a@*x.id")) {
      (before, since) = (admin.send(Server.people.list()), checkpoint())
      refusal: calls.CallError? = {
        admin.send(Server.people.invite("Ann", address, :member))
        none
      } catch e {
        e
      }

      wait(5s)
      expect since.outgoing_calls("MAIL").size == if refusal is none { 1 } else { 0 }
      if refusal is some(error) {
        expect error.field == "email" and admin.send(Server.people.list()) == before
        expect anonymous().send(Server.account.join("Ann", address, "a-password", none)) fails e
          and e.code == "bad_email"
      }
    }
  })
}
