// The small market that most scenes start from, and what people do in it. In a market, each name
// always has the same part:
// - Dapur Nenek is the maker, and Agus works for it.
// - Warung Sari is the reseller, and Sari and Tini work for it. Wati works for its rival, Toko
//   Wati.
// - Kilat is the courier, and Budi and Joko work for it.
// - Dewi and Rina are buyers, Ani is staff, and Bo is a member with no part in anything.
import calls { Edit, ExportCall, Seen }
import email { Email }
import test_tabs { BrowserTab }
import server/scenarios { TestClient }
import ../share/charging { Stars }
import ../share/party_kinds { PartyKind, Trio }
import ../share/wording { Label, Wording }
import ./account { signed_in }
import ./lookups { all_matches, problem_named }
import ./parties { PartyDetails }
import ./people { id_of, invited }
import ./problems { Problem, ProblemDetails }
import ./purchases { NewReview }
import ./ratings
import ./reviews { Search }
import ./rulings { Charge, Decision, Note }
import ./sales { NewSale }
import ./state { Comment, Item, Name, Town }

pub data Market { admin: TestClient, sari: TestClient, ids: Trio<Text> }

// Adds the usual problems, and one party of each kind.
pub fn open_market() -> Market {
  admin = signed_in("admin")
  admin.send(Server.problems.add_usual())
  ids = Trio {
    maker: add_party(admin, :maker, "Dapur Nenek"),
    reseller: add_party(admin, :reseller, "Warung Sari"),
    courier: add_party(admin, :courier, "Kilat"),
  }

  Market { admin, sari: invited("sari", party_id: ids.reseller).0, ids }
}

pub fn add_party(staff: TestClient, kind: PartyKind, name: Name, town: Town = "") -> Text {
  staff.send(Server.parties.add(kind, PartyDetails { name, town }))
}

pub fn Market.invite_agus(self) -> TestClient { invited("agus", party_id: @ids.maker).0 }
pub fn Market.invite_budi(self) -> TestClient { invited("budi", party_id: @ids.courier).0 }
pub fn invite_ani() -> TestClient { invited("ani", :staff).0 }

// Returns the call that moves an account from one party to another.
pub fn placing(id: Str, was: Text?, party_id: Text?) -> ExportCall<Text?> {
  Server.people.set_workplace(id, Edit<Text?>.of(was, party_id))
}

pub fn Market.move_worker(self, name: Str, was: Text?, party_id: Text?) {
  _ = @admin.send(placing(id_of(@admin, name), was, party_id))
}

pub fn new_sale(ids: Trio<Text>, buyer: Name, item: Item = "Sambal") -> NewSale {
  buyer_email = Email.read("{buyer}@example.com") else panic("that isn't an address")
  NewSale {
    buyer_name: buyer,
    buyer_email,
    item,
    maker_id: ids.maker,
    reseller_id: ids.reseller,
    courier_id: ids.courier,
  }
}

// Has Sari record a sale, and returns its id.
pub fn Market.sell(self, buyer: Name, item: Item = "Sambal") -> Text {
  @sari.send(Server.sales.record(new_sale(@ids, buyer, item)))
}

pub fn move_problem(staff: TestClient, english: Str, to: PartyKind) {
  Problem { id, details, .. } = problem_named(staff, english)
  _ = staff.send(Server.problems.update(id, Edit.of(details, ProblemDetails {
    ..details,
    charged_to: to,
  })))
}

pub fn retire(staff: TestClient, english: Str, is_retired: Bool = true) {
  staff.send(Server.problems.set_retired(Seen.of(problem_named(staff, english)), is_retired))
}

// Adds a problem called "Late 0", and moves it to the maker. The rewordings count up from there.
pub fn start_history(staff: TestClient, rewordings: Int) {
  wording = Wording { english: "Late 0", indonesian: "Telat" }
  staff.send(Server.problems.add(ProblemDetails { wording, charged_to: :courier }))
  move_problem(staff, "Late 0", :maker)
  for number in 0..rewordings { reword(staff, "Late {number}", "Late {number + 1}") }
}

fn reword(staff: TestClient, was: Str, english: Label) {
  Problem { id, details, .. } = problem_named(staff, was)
  became = ProblemDetails { ..details, wording: Wording { ..details.wording, english } }
  _ = staff.send(Server.problems.update(id, Edit.of(details, became)))
}

// Returns the call that the buyer's page would make now. `ticked` has problems' English words.
pub fn reviewing(
  buyer: TestClient,
  sale_id: Str,
  stars: Stars,
  ticked: [Str] = [],
  comment: Comment = "",
) -> ExportCall<()> {
  seen_list = Seen.of(buyer.send(Server.problems.to_tick()))
  written = NewReview {
    stars,
    ticked: ticked.map(words => problem_named(buyer, words).id),
    comment,
  }

  Server.purchases.review(sale_id, seen_list, written)
}

// Has Sari sell something to Dewi, who reviews it. Returns the sale's id.
pub fn Market.reviewed(
  self,
  dewi: TestClient,
  stars: Stars,
  ticked: [Str] = [],
  comment: Comment = "",
  item: Item = "Sambal",
) -> Text {
  id = @sell("dewi", item)
  dewi.send(reviewing(dewi, id, stars, ticked, comment))
  id
}

// Returns the call that this member of staff's page would make now.
pub fn ruling(
  staff: TestClient,
  id: Str,
  decision: Decision,
  note: Note = "Checked.",
) -> ExportCall<()> {
  Server.rulings.rule(Seen.of(staff.send(Server.rulings.case(id)).version), decision, note)
}

// `charges` has problems' English words.
pub fn charging_to(member: TestClient, charges: [(Str, PartyKind)]) -> Decision {
  :charge(charges.map(((words, charged_to)) => Charge {
    problem_id: problem_named(member, words).id,
    charged_to,
  }))
}

pub fn Market.rule(self, id: Str, decision: Decision, note: Note = "Checked.") {
  @admin.send(ruling(@admin, id, decision, note))
}

pub fn Market.charge(self, id: Str, charges: [(Str, PartyKind)], note: Note = "Checked.") {
  @rule(id, charging_to(@admin, charges), note)
}

// The maker's, the reseller's and the courier's, as in "4.5 from 8, 0 kept off".
pub fn Market.figures(self) -> List<Text> {
  PartyKind.all.map(kind => {
    standing = @sari.send(Server.ratings.scorecard(@ids.of(kind))).standing
    rating = standing.rating.tenths().map(it => Text("{it / 10}.{it % 10}")) else "none"
    Text(
      "{rating} from {standing.rating.review_count()}, {standing.spared.review_count()} kept off"
    )
  })
}

pub fn for_all_three(figure: Text) -> List<Text> { List.filled(3, figure) }

pub const unrated: List<Text> = for_all_three("none from 0, 0 kept off")

// The figures after one review, whose one star went just to the courier.
pub const for_kilat_alone: List<Text> = [
  "none from 0, 1 kept off",
  "none from 0, 1 kept off",
  "1.0 from 1, 0 kept off",
]

// How many reviews have open disputes.
pub fn Market.waiting(self) -> Int { @admin.send(Server.rulings.waiting_count()) }

// The ids of a search's matches among the reviews that count for the courier.
pub fn Market.found(self, member: TestClient, typed: Search) -> List<Text> {
  all_matches(member, @ids.courier, :counted, typed).map(it => copy it.id)
}

// Opens a party's page as Sari.
pub fn Market.open_party(self, kind: PartyKind) -> BrowserTab {
  @sari.open_tab("/partners/{@ids.of(kind)}")
}
