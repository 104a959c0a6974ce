// The mail that asks a buyer for their review.
import error
import smtp
import server/jobs
import server/mail
import server/private_rows
import ./mail_settings { Mailer }
import ./state { Contact, database }

// Each job holds a sale's id.
pub data ReviewRequests {}

pub ReviewRequests is jobs.Queue { name = "review_requests" }

// Runs until the server stops. If the settings are wrong, account_mail logs that, and the requests
// wait in their queue.
pub fn send_requests() {
  (mailer, site_url) = (mail_settings.mailer(), mail_settings.site_url()) catch _ { return }
  ReviewRequests {}.run_calls(database, :one_peer, job => {
    (db, id) = (database.state(), job.value)
    if db.cancellations.has(id) or db.reviews.has(id) { return }

    stored = error.found(db.contacts.get(id))
    buyer = stored.read(private_rows.read_as(stored.owner)) else panic("its owner can read it")
    (sale, reseller) = (error.found(db.sales.get(id)), error.found(db.parties.get(stored.owner)))
    text = request_text(buyer.name, reseller.name, sale.item, "{site_url}/purchases/{id}")
    send(mailer, buyer, text, job.idempotency_key)
  })
}

fn send(mailer: Mailer, buyer: Contact, text: Str, key: Str) {
  address = smtp.Address.parse(buyer.email) else fail jobs.give_up(error.other("bad address"))
  message = smtp.Mail {
    sender: smtp.Mailbox { name: "Whose Star Was Lost", address: mailer.sender },
    to: [smtp.Mailbox { name: "", address }],
    subject: "Bagaimana pesanan Anda? / How was your order?",
    text,
  }

  with mail.Transport = mailer.relay { jobs.require_sent(mail.try_send(key, message)) }
}

// The buyer's language isn't known, so this has both.
fn request_text(buyer: Str, reseller: Str, item: Str, link: Href) -> Text {
  """
    Halo {buyer},

    {reseller} telah mencatat pesanan Anda: {item}.
    Setelah paketnya tiba, masuk atau daftar dengan alamat email ini untuk memberi ulasan.

    {reseller} has recorded your order: {item}.
    Once the parcel has come, sign in or join with this email address to review it.

    {link}

    """
}
