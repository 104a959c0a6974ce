// Scenes that start on the data of an earlier release, which let staff work for a party, and had no
// rulings.
import test_tabs { css }
import server/members
import server/saved_state { Tx }
import server/scenarios { start }
import server/store
import ../share/charging { Stars }
import ../share/party_kinds { Trio }
import ./account { signed_in }
import ./disputes
import ./lookups { all_matches, standing, whole_list }
import ./mailbox
import ./main
import ./market { add_party, placing, ruling }
import ./people { id_of }
import ./roles { Role }
import ./state { Comment, Complaint, Name, Party, Sale }

with scenarios

data EarlierReview {
  parties: Trio<Text>,
  stars: Stars,
  complaints: List<Complaint>,
  comment: Comment,
  written_at: Moment,
}

// Some of that release's tables, with none of today's rules.
type EarlierState {
  names: store.Table<Text, Name> = store.Table(),
  parties: store.Table<Text, Party> = store.Table(),
  workplaces: store.Table<Text, Text> = store.Table(),
  sales: store.Table<Text, Sale> = store.Table(),
  reviews: store.Table<Text, EarlierReview> = store.Table(),
}

EarlierState is store.Tables

EarlierState is saved_state.Stored {
  keeps_members = true

  fn rules(_before: EarlierState, _after: EarlierState, edit _tx: Tx) {}
}

// Saves Joko, who has this role and works for a courier whose id is "kilat". It carried the sale
// "sambal", which got one star.
fn save_joko(role: Role) {
  earlier = saved_state.Database<EarlierState>.new()
  with saved_state.Store = earlier.open(state.store_options) {
    members.add_admin_from_env_with(
      "JOKO",
      "ADMIN_PASSWORD",
      earlier,
      role.rank(),
      (draft, joko) => {
        draft.state.names.insert(joko.id, "Joko")
        draft.state.parties.insert("kilat", Party { kind: :courier, name: "Kilat", town: "" })
        draft.state.workplaces.insert(joko.id, "kilat")
        save_sambal(edit draft.state)
      },
    )
  }
}

fn save_sambal(edit db: EarlierState) {
  db.parties.insert("dapur", Party { kind: :maker, name: "Dapur", town: "" })
  db.parties.insert("warung", Party { kind: :reseller, name: "Warung", town: "" })
  (parties, then) =
    (Trio<Text> { maker: "dapur", reseller: "warung", courier: "kilat" }, Moment.epoch())
  db.sales.insert("sambal", Sale {
    item: "Sambal",
    parties,
    buyer: mailbox.of("dewi@example.com"),
    recorded_at: then,
  })

  db.reviews.insert("sambal", EarlierReview {
    parties,
    stars: 1,
    complaints: [],
    comment: "Telat",
    written_at: then,
  })
}

pub fn play_with_joko(role: Role, scene: fn()) {
  scenarios.run(
    main.main,
    autostart: false,
    settings: ["ADMIN_EMAIL=admin@example.com", "ADMIN_PASSWORD=a-password"],
    other_programs: _ => {
      save_joko(role) catch _ { return 1 }
      0
    },
    () => {
      settings = "JOKO=joko@example.com ADMIN_PASSWORD=a-password"
      expect scenarios.run_command(settings, program: "earlier").exit_code == 0
      start([])
      scene()
    },
  )
}

test "someone who was saved as both stays so, and is given no other party or role" {
  (role, other_role) = each((Role.staff, Role.admin), (Role.admin, Role.staff))
  play_with_joko(role, () => {
    (admin, joko) = (signed_in("admin"), signed_in("joko"))
    (id, maker) = (id_of(admin, "joko"), add_party(joko, :maker, "Dapur Nenek"))
    expect admin.send(placing(id, "kilat", maker)) fails e and e.kind is :invalid
    expect admin.send(Server.people.set_role(id, other_role)) fails e and e.kind is :invalid
    for is_disabled in [true, false] { admin.send(Server.people.set_disabled(id, is_disabled)) }
    expect standing(admin, "joko") == (role, some("kilat"))
  })
}

test "the list of people marks someone who is both, until either is cleared" with test_tabs {
  role = each(Role.staff, Role.admin)
  play_with_joko(role, () => {
    office = signed_in("admin").open_tab("/people")
    expect office.texts(css("tbody .badge")) == ["Staff with a partner"]
    expect office.has_text(css("tr:has(.badge)"), "Joko")

    office.click("Actions for joko@example.com")
    if each(true, false) {
      office.click(test_tabs.role(:menuitemradio, "Member"))
      expect standing(signed_in("admin"), "joko") == (Role.member, some("kilat"))
    } else {
      office.click("Choose their partner")
      office.type(css("dialog input"), "")
      office.press("tab")
      office.click("Save")
      expect standing(signed_in("admin"), "joko") == (role, none)
    }

    expect office.count(css("tbody .badge")) == 0
  })
}

test "a review from before there were rulings is disputed and ruled on, but not by staff who work for its party" {
  play_with_joko(each(:staff, :admin), () => {
    (admin, joko) = (signed_in("admin"), signed_in("joko"))
    expect whole_list(admin, "dapur", :counted).map(it => copy it.comment) == ["Telat"]
    joko.send(Server.disputes.add("sambal", "kilat", "Not ours."))
    expect joko.send(ruling(joko, "sambal", :strike)) fails e
      and e.message == "You work for one of this sale's partners, so you can't rule on it."

    admin.send(ruling(admin, "sambal", :strike))
    expect whole_list(admin, "dapur", :counted) == []
    expect whole_list(admin, "dapur", :ruled_on).map(it => copy it.comment) == ["Telat"]
  })
}

test "a review that an earlier release saved is found by a search" {
  play_with_joko(:staff, () => {
    found = all_matches(signed_in("admin"), "dapur", :counted, "telat sambal")
    expect found.map(it => copy it.id) == ["sambal"]
  })
}
