// Scenes that start on the data of an earlier release, which let staff work for a party.
import test_tabs { css }
import server/members
import server/saved_state { Tx }
import server/scenarios { start }
import server/store
import ./account { signed_in }
import ./main
import ./market { add_party }
import ./people { id_of, placing, standing }
import ./roles { Role }
import ./state { Name, Party }

with scenarios

// Some of that release's tables, with none of today's rules.
type EarlierState {
  names: store.Table<Text, Name> = store.Table(),
  parties: store.Table<Text, Party> = store.Table(),
  workplaces: store.Table<Text, Text> = store.Table(),
}

EarlierState is store.Tables

EarlierState is saved_state.Stored {
  keeps_members = true

  fn rules(_before: EarlierState, _after: EarlierState, edit _tx: Tx) {}
}

// Saves Joko, who has this role and works for a courier whose id is "kilat".
fn save_joko(role: Role) {
  earlier = saved_state.Database<EarlierState>.new()
  with saved_state.Store = earlier.open(state.store_options) {
    members.add_admin_from_env_with(
      "JOKO",
      "ADMIN_PASSWORD",
      earlier,
      role.rank(),
      (draft, joko) => {
        draft.state.names.insert(joko.id, "Joko")
        draft.state.parties.insert("kilat", Party { kind: :courier, name: "Kilat", town: "" })
        draft.state.workplaces.insert(joko.id, "kilat")
      },
    )
  }
}

pub fn play_with_joko(role: Role, scene: fn()) {
  scenarios.run(
    main.main,
    autostart: false,
    settings: ["ADMIN_EMAIL=admin@example.com", "ADMIN_PASSWORD=a-password"],
    other_programs: _ => {
      save_joko(role) catch _ { return 1 }
      0
    },
    () => {
      settings = "JOKO=joko@example.com ADMIN_PASSWORD=a-password"
      expect scenarios.run_command(settings, program: "earlier").exit_code == 0
      start([])
      scene()
    },
  )
}

test "someone who was saved as both stays so, and is given no other party or role" {
  (role, other_role) = each((Role.staff, Role.admin), (Role.admin, Role.staff))
  play_with_joko(role, () => {
    (admin, joko) = (signed_in("admin"), signed_in("joko"))
    (id, maker) = (id_of(admin, "joko"), add_party(joko, :maker, "Dapur Nenek"))
    expect admin.send(placing(id, "kilat", maker)) fails e and e.kind is :invalid
    expect admin.send(Server.people.set_role(id, other_role)) fails e and e.kind is :invalid
    for is_disabled in [true, false] { admin.send(Server.people.set_disabled(id, is_disabled)) }
    expect standing(admin, "joko") == (role, some("kilat"))
  })
}

test "the list of people marks someone who is both, until either is cleared" with test_tabs {
  role = each(Role.staff, Role.admin)
  play_with_joko(role, () => {
    office = signed_in("admin").open_tab("/people")
    expect office.texts(css("tbody .badge")) == ["Staff with a partner"]
    expect office.has_text(css("tr:has(.badge)"), "Joko")

    office.click("Actions for joko@example.com")
    if each(true, false) {
      office.click(test_tabs.role(:menuitemradio, "Member"))
      expect standing(signed_in("admin"), "joko") == (Role.member, some("kilat"))
    } else {
      office.click("Choose their partner")
      office.type(css("dialog input"), "")
      office.press("tab")
      office.click("Save")
      expect standing(signed_in("admin"), "joko") == (role, none)
    }

    expect office.count(css("tbody .badge")) == 0
  })
}
