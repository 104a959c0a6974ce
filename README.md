# Whose Star Was Lost

Reviews for goods that are sold through neighborhood resellers. A reseller records a sale with its maker and its courier. The buyer gets a link, rates the sale, and ticks what went wrong. The stars go only to whoever answers for those problems, by a list that staff keep, or to all three if nothing went wrong. Each party has its own rating, so a reseller can see that late parcels haven't spoiled her name.

The page is in English and Indonesian, and fits a phone. NOTES.md has the rules and the open questions.

## Starting it
It needs Stet, and Node 22.15 or later.

    ADMIN_EMAIL=you@example.com ADMIN_PASSWORD=a-long-password stet run --watch

Sign in at http://127.0.0.1:8081, and the first screen lists the three steps that set it up. Mail is printed in the terminal. The server also starts with no settings, but then it has no staff.

    stet test --scripts    # runs the tests, and the scripts in test/, one of which needs Python 3.9
    stet prove             # proves the claims
    stet accept            # records the saved types, after they change

Anyone can join as a buyer, with a code that's mailed to them. Staff say who works for each party. Admins give roles, and can demote or disable each other.

## What's proved
No change to the saved data can break these, whichever mutation makes it (src/state.stet):
- Only an account with the sale's mailbox, which is a hash of the buyer's address, reviews that sale. It does so once, and the review is never changed or removed.
- A review names its own sale's three parties, and charges each problem as the list did at that moment. Nobody reviews a party that they work for.
- Only a reseller's own people record its sales, each with an active party of each kind. A sale is never removed or rewritten.
- Only the buyer, staff, or the reseller within 24 hours cancel a sale, and no sale is both canceled and reviewed.
- Only staff change the list, the parties and who works for them, or hide a comment. Only a party's own people reply in its name.

These are proved of the functions that do the work:
- A review that's accepted is saved with the buyer's stars, and with just the problems that they ticked.
- A party that answers for a ticked problem receives those stars and the others receive none. With no problems, all three receive them.
- A party's rating counts no review that this rule doesn't give it, and each review that it does give is put in the index that's counted.
- An average is right to the nearest tenth.
- A buyer's saved name and address are only given out to staff and to the party that owns that row. The compiler checks that no other code reads them, but for the job that mails the buyer.

The proofs take Stet's store on trust. That an account's mailbox comes from the address that it signs in with isn't proved, but is checked at every change.

## What's only tested
- Everything on the page: its figures, lists, forms and messages, and that it sends what the buyer ticked.
- Signing in, that an address has to be confirmed, and that two spellings of one give the same mailbox.
- That a sale is saved with the buyer and the parties that were typed, and that its buyer's details belong to its reseller.
- That a rightful review is accepted. The two checks on who may review are proved to let the buyer through, but not the whole call.
- That other members can't work out who a buyer is, or read a hidden comment.
- The counts of problems, of lost stars and of reviews that were charged to others. The list's history, the mail, and who may reply to which review.
- People acting at once, lost replies, crashes and restarts. The built server is run with 2,000 sales.

No native speaker has read the Indonesian. The mail for joining, invitations and passwords is only in English. The lists of accounts, of parties and of one reseller's sales are each sent whole, so they'd need paging on the server beyond a few thousand rows.

## Reading the code
- share/charging.stet is the rule for who receives a rating.
- src/ is the server. state.stet has its data and rules, and access.stet says who may see and do what. The other files export what the page calls, and each .tests file tests its part through the page too.
- site/src/ has the screens, and site/catalogs/id.json their Indonesian.

The page uses Stet's look, data table, tabs, dialogs, menus, combobox, toasts, tooltips and icons. It leaves out extra/sortable, which could move problems between the list's three columns, since a slip of the finger shouldn't change who is charged. The stars and the bars are drawn by hand, since Stet has no part for them.

## Putting it online
Stet's pages are experimental.

For a hosting service, run `stet release --verify --target x86_64-linux-gnu` and then `stet deploy docker`, which adds a Dockerfile and out/backup. Ship everything in out/, and give it these settings. `stet doc DEPLOY BACKUPS` has the rest.
- HOST=0.0.0.0 serves other machines, and PORT is 8080 by default. HOSTS lists the names that people call it by, separated by commas, such as notes.example.com or a router's nas.lan or nas.fritz.box. The server refuses any other, apart from an address or a local name such as localhost.
- STET_BEHIND_PROXY=https says that a proxy in front of it handles TLS. With no proxy, as on a local network, set it to `none`. Passwords and cookies then travel unencrypted.
- DATA is the folder that it saves in, which has to be on a disk that lasts. After the first start, set DATA_THERE=1, so that it won't start empty if that disk is missing. Back it up with `out/backup --from FOLDER --to NEW_FOLDER`, and never with cp.
- ADMIN_EMAIL and ADMIN_PASSWORD add an admin. Use an address that's yours, since its mail can reset the password. If no admin can sign in, a new address adds another.
- SMTP is the mail relay's HOST:PORT, and SMTP_LOGIN is user:password@HOST if it needs a login. MAIL_FROM is the sender's address, and SITE_URL is where a mail's links lead.
