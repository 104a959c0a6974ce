// A review as every member may see it, which says nothing of who wrote it.
import ../share/charging { Stars }
import ../share/party_kinds { PartyKind, Trio }
import ../share/wording { Wording }
import ./parties { Party }
import ./state { State }

pub data Complaint { key problem_id: Text, wording: Wording, charged_to: PartyKind }

// Its id is its sale's.
pub data Review {
  key id: Text,
  item: Text,
  parties: Trio<Party>,
  stars: Stars,
  complaints: List<Complaint>,
  received: Trio<Stars?>,
  comment: Text,
  written_at: Moment,
}

pub fn of_sale(db: State, id: Str) -> Review? {
  saved = try db.reviews.get(id)
  Review {
    id,
    item: db.sales.get(id)?.item else panic("a sale is never removed"),
    parties: parties.find_all(db, saved.parties),
    stars: saved.stars,
    complaints: saved.complaints.map(it => Complaint {
      problem_id: it.problem_id,
      wording: it.wording,
      charged_to: it.charged_to,
    }),
    received: Trio {
      maker: saved.stars_for(:maker),
      reseller: saved.stars_for(:reseller),
      courier: saved.stars_for(:courier),
    },
    comment: saved.comment,
    written_at: saved.written_at,
  }
}
