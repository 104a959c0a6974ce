# Whose Star Was Lost

This web app collects reviews of goods that are sold through neighborhood resellers, and charges each complaint to whoever caused it.

Every sale has three *parties*, which the screens call partners: a maker, a reseller and a courier. The buyer rates the sale and ticks what went wrong. The stars go only to the parties that answer for those problems, by a list that staff keep, or to all three if nothing went wrong. So a reseller can see that late parcels haven't spoiled her name.

A party can reply to a review or dispute it, and staff can let it stand, charge it afresh or strike it out. Any member can search a party's reviews. The page is in English and Indonesian, and fits a phone.

## Trying it
You need Stet, and Node 22.15 or later. Start an empty server with one admin:

    ADMIN_EMAIL=admin@example.com ADMIN_PASSWORD=a-long-password stet run

It saves its data in data/, and prints its mail in the terminal. These steps lead to a late parcel that costs only the courier.

1. Open http://127.0.0.1:8080, and sign in with that address and password.
2. Under **Problems**, press **Start with the usual problems**.
3. Under **Ratings**, use **Add a partner** to add the maker Dapur Nenek, the reseller Warung Sari and the courier Kilat.
4. Under **People**, press **Invite someone**, and invite Sari at sari@example.com to work for Warung Sari.
5. Open the link that's printed in the terminal, and set a password. Press **Sign in with it**, and sign in as Sari.
6. Press **Record a sale**, and record Sambal for Dewi at dewi@example.com, with Dapur Nenek and Kilat.
7. Press Sari's name at the top, and sign out. Press **Create an account**, and join as Dewi, with her address and the code that's then printed in the terminal.
8. Press **Write a review**, choose 2 stars, tick **Arrived late**, and send it.

The review shows two stars under Kilat, and "Not counted" under the other two. Warung Sari's page says that one review was about another partner's mistake, and didn't count for her shop.

## What's proved and what's tested
The proofs are about the server. They show the following:

- **Reviews.** Only a sale's named buyer reviews it, just once, and never while working for one of its parties. What they sent is saved, and is never changed or removed.
- **Stars.** The parties that are charged with a problem receive the stars, and the others don't. With no problems all three do, and a struck-out review is in no figure. Ratings and counts of problems are exact, and an average is right to a tenth.
- **Sales.** Only a reseller's own people record its sales, and no sale is rewritten or removed. Only the buyer, staff, or the reseller within 15 minutes can cancel one, and none is both canceled and reviewed.
- **Replies and disputes.** Only a party's own people write in its name, and only while it receives the stars. It disputes a review once at most, and that changes no figure.
- **Rulings.** Only staff rule, and never on a review that they wrote or disputed, or while working for one of its parties. A ruling is saved as it was sent, and is kept when another replaces it.
- **Staff.** Only staff hide words, or change the parties, their people and the list of problems. The list's history is true and complete. Nobody who is staff is given a party.
- **Acceptance.** A sale, a review, a reply, a dispute or a ruling that meets the rules is accepted. A review is refused if it was sent with an old list of problems, and a ruling if another ruling or a dispute has come since the version that it was sent with.
- **Privacy.** Buyers are sent only their own purchases. Only staff and a sale's reseller can look up its buyer. A review's card gives only staff a hidden comment or item, gives only staff and its party a dispute, and never says who ruled.
- **Searching.** A review matches just when each word is in a text of it that the searcher may read, and isn't followed there by an accent. Preparing the words, so that capitals and the like are ignored, is only tested.

The proofs take Stet's store and its indexes on trust. They say nothing of a call that panics or that the store turns down, or of rows that another release saved.

Three rules aren't proved in full, but are checked at every change. No party's worker is made staff, an account is matched to sales by the address that it signs in with, and only staff set someone else's name.

Other things are only tested:

- The tests cover what the page shows, that its forms send what a person chose, and that it fits a phone. The forms for a review and a ruling are compared with models.
- They check that lists and searches have each row once across their pages, that people can open what they may see, and that no other route gives a secret away.
- They cover signing in, mail, people acting at once, lost replies, crashes and restarts. A script runs the built server with thousands of sales, and searches 10,000 reviews.

## Known limits
**Trust**
- Nobody checks that a sale happened, or that two addresses are two people. A reseller can review her own sales from a second address, or leave a bad sale unrecorded. Staff can read her sales, pause her and strike out false reviews. The rules that keep staff impartial are about accounts too.
- Nothing limits the mail that a reseller causes, and it carries her words, links included.
- A ruling's note can't be edited or hidden, and every member reads the latest. If one quotes something private, let the review stand again with another note.
- Any admin can demote or disable the others.
- By design, an unsent review or ruling outlasts a sign-out. It stays on the device for that account's next sign-in, until it's sent or discarded, or hasn't been opened for six months.

**Buyers**
- A buyer who works for one of a sale's parties has no "I didn't buy this".
- An expired invitation keeps a buyer from joining.
- A buyer isn't shown her reseller's town until she chooses her stars.
- A sale can't name an address such as a/b@example.com or zoé@example.com. The server lets the second join if its mail relay offers SMTPUTF8, but Chromium's form doesn't.

**The page**
- The search of people misses towns and Indonesian roles, and a clash over someone's party shows a raw id.
- A refusal of permission can be only in English, as the mail for joining, invitations and passwords always is. No native speaker has read the Indonesian.
- Line breaks can make a card very tall, and a note can look blank.
- A new review closes a form on a page's tenth card, though its text is quoted.
- A search doesn't match every look-alike. It misses ` or ʼ for an apostrophe, curly double quotes, a dash for a hyphen, and a Cyrillic а for a Latin one.
- Stet's pages are experimental.

**The data**
- The lists of accounts, parties, a reseller's sales, a buyer's purchases and a review's rulings are sent whole, so they'd need paging beyond a few thousand rows.
- A search reads its whole list, and an open one runs again after every save, so many at once would keep the server busy. With 10,000 reviews whose texts, replies, disputes and rulings are all at their longest, one takes 0.2 to 1 second. If every letter also has stacked accents, it takes up to 3.5 seconds, which is accepted.
- Once an item has been hidden, or a review disputed or ruled on, a release from before that was possible refuses the data, since it would lose that (`stet doc STORE-MIGRATIONS.back`).

## Working on it
NOTES.md has the rules, and AGENTS.md says where things go. The server is in src/, the page is in site/, and both use share/. Start with share/charging.stet, which says who receives the stars.

    stet test --scripts    # runs the tests, some of which need Chromium or Python 3.9
    stet prove             # proves the claims
    stet accept            # records the saved types, after they change

With `--watch`, `stet run` takes each edit as it's saved, and serves the page at port 8081. Mailed links still say 8080, so change that by hand.

The page uses Stet's look, data table, tabs, dialogs, menus, combobox, toasts, tooltips, icons and stored drafts. It leaves out extra/sortable for moving problems between parties, since a slip of the finger shouldn't change who is charged. The search box is a plain form, since the data table's needs a table. The stars and bars are drawn by hand, since Stet has no part for them.

## Putting it online
For a hosting service, run `stet release --verify --target x86_64-linux-gnu` and then `stet deploy docker`, which adds a Dockerfile and out/backup. Ship everything in out/, and give it these settings. `stet doc DEPLOY BACKUPS` has the rest.
- HOST=0.0.0.0 serves other machines, and PORT is 8080 by default. HOSTS lists the names that people call it by, separated by commas, such as notes.example.com or a router's nas.lan or nas.fritz.box. The server refuses any other, apart from an address or a local name such as localhost.
- STET_BEHIND_PROXY=https says that a proxy in front of it handles TLS. With no proxy, as on a local network, set it to `none`. Passwords and cookies then travel unencrypted.
- DATA is the folder that it saves in, which has to be on a disk that lasts. After the first start, set DATA_THERE=1, so that it won't start empty if that disk is missing. Back it up with `out/backup --from FOLDER --to NEW_FOLDER`, and never with cp.
- ADMIN_EMAIL and ADMIN_PASSWORD add an admin, without whom a new server has no staff. Use an address that's yours, since its mail can reset the password. If no admin can sign in, a new address adds another.
- SMTP is the mail relay's HOST:PORT, and SMTP_LOGIN is user:password@HOST if it needs a login. MAIL_FROM is the sender's address, and SITE_URL is where a mail's links lead.
