# Whose Star Was Lost

Reviews for goods that are sold through neighborhood resellers. A reseller records a sale with its maker and its courier. The buyer gets a link, rates the sale, and ticks what went wrong. The stars go only to whoever answers for those problems, by a list that staff keep, or to all three if nothing went wrong. Each party has its own rating, so a reseller can see that late parcels haven't spoiled her name. A party can dispute a review that counts for it, and staff can let any review stand, charge it afresh or strike it out. Any member can search a party's reviews by the words that they may read.

A search ignores capitals and invisible characters, takes ‘ and ’ for ', and finds an accented letter however it's encoded. Other look-alikes don't match, such as ` or ʼ for an apostrophe, curly double quotes, a dash for a hyphen, or a Cyrillic а for a Latin one.

The page is in English and Indonesian, and fits a phone. NOTES.md has the rules.

**Nobody checks that a sale happened, and the app can't know that two addresses are one person's.** A reseller who names a second address of her own as the buyer can give herself five stars, or a maker or a courier one, as often as she likes. She can also leave a bad sale unrecorded. Staff can read her sales, pause her, and strike out the false reviews that they find. In the same way, the rules that staff work for no party, and don't rule on their own reviews, are about accounts, and not about the people behind them.

Every member reads a review's latest note. A note can't be edited or hidden, so if one quotes something private, such as a hidden comment, let the review stand again with another.

## Starting it
It needs Stet, and Node 22.15 or later. The tests of a phone's layout also need Chromium.

    ADMIN_EMAIL=you@example.com ADMIN_PASSWORD=a-long-password stet run --watch

Sign in at http://127.0.0.1:8081, and the first screen lists the three steps that set it up. Mail is printed in the terminal. The server also starts with no settings, but then it has no staff.

    stet test --scripts    # runs the tests, and the scripts in test/, one of which needs Python 3.9
    stet prove             # proves the claims
    stet accept            # records the saved types, after they change

Anyone can join as a buyer, with a code that's mailed to them. Staff say who works for each party, and can't work for one themselves, so use a second account to try a reseller's screens. Admins give roles, and can demote or disable each other.

## What's proved
The proofs are about the server: what it accepts, saves and sends. What the page shows, and that it sends what a person chose, are only tested.

No change to the saved data can break these (src/state.stet):
- Only the buyer who is named on a sale reviews it. The buyer is whoever has the sale's *mailbox*, which is a hash of their email address. They review it once, and what they wrote is never changed or removed.
- A review names its own sale's three parties, and has each tick under the party that the list gave it at that moment. Nobody reviews a party that they work for at that moment.
- Only a reseller's own people record its sales, each with an active party of each kind, and the time at which it's saved. A sale is never removed or rewritten.
- Each sale is saved with its buyer's details, which belong to its reseller. Their address gives that sale's mailbox.
- Only the buyer, staff, or the reseller cancel a sale, and none is recorded as one of the others. The reseller can do so only while it's less than 15 minutes old. No sale is both canceled and reviewed.
- Only staff change the list, the parties and who works for them, or hide a comment or an item.
- Nobody who is staff or an admin is given a party. Anyone whom an earlier release saved as both stays so until either is cleared.
- No problem is removed. Each change to one gets an entry in the history, which says truly what changed, who changed it and when, and is never rewritten.
- Only a party's own people reply in its name, and only to a review whose stars it receives at that moment.
- The same goes for a dispute. Each party makes one at most on a review, and it's never changed or removed. It's open until the next ruling, which answers all that are open.
- Only staff rule, and a ruling says truly who made it and when. Nobody rules on a review that they wrote or disputed, or while they work for one of its parties.
- A review that's let stand is charged, or struck out, just as before. A ruling is never changed or removed, and is kept when a later one replaces it.

It's also proved that changing someone's role never makes them staff or an admin while they have a party, and that an invitation never has both.

A server that refused everything would keep all of those rules too. So these say when a call is accepted, and what it saves:
- A sale, a reply and a dispute each name a party. They're refused unless their sender works for it at that moment, and are saved as that party's and no other's. That the page sends the party which its form shows is only tested.
- A sale is accepted from a reseller's people if all three parties are active, unless the account that's found for the buyer works for that shop. It's saved with the item, the buyer and the three parties that were sent.
- A review is accepted from the named buyer if they work for none of its parties, the sale is neither reviewed nor canceled, and they ticked from today's list, with no change since the revision that their page sent. That list has every problem that isn't retired.
- It's saved with the buyer's stars and comment, the time, and just the problems that they ticked, each under the party that their form's list gave it.
- Whoever may cancel an open sale can, a party that receives the stars can reply once and dispute once, and staff can hide or show any review's comment or item.
- A dispute is saved with the reason that was sent, and changes no review, so it changes no figure.
- A ruling is accepted from staff who have no part in the review, unless a ruling or a dispute has come since the version that their page sent. That this form and the buyer's send the version that they were opened with, until that's been refused, is only tested.
- A ruling gives each problem once at most. The problem has to be on today's list, or be one that the buyer ticked or an earlier ruling gave.
- A ruling is saved with the note, the verdict and just the problems that the page sent, each under the party that it sent. It changes no other review, no reply and nothing on the list.
- Staff can clear anyone's party and give any party to a member, unless it has changed since they looked. It's saved as they sent it.
- A problem that staff add, edit, retire or restore is saved as they sent it, and no other problem changes. When those calls are accepted is only tested.

These are proved of the figures. Each goes by a review's problems as its rulings have left them, or as the buyer ticked them if it has none:
- A party that's charged with a problem receives the stars and the others receive none. With no problems, all three receive them.
- A review's card has just those stars for each party, the buyer's own ticks, the latest ruling, and whether it's struck out. A row in a reseller's list of sales has just the stars that she receives, and says if the review is struck out.
- A struck-out review is in no rating, in no count of problems, and in neither "Counted" nor "Charged to others". Nor is it in "Kept off this rating".
- Every other review of a party's sales is in that party's rating if the party receives the stars, and otherwise in "Kept off this rating". No review is in both, and no review of anyone else's sale is in either.
- Reviews are filed under "Counted" and "Charged to others" in the same way. "Ruled on" has just the party's reviews that have a ruling, each once. Reading those lists a page at a time is only tested.
- A scorecard counts each problem under the party that was charged with it, even once it's moved or retired.
- An average is right to the nearest tenth. The stars lost and the sum behind "If every review counted" are exact.

These are proved of who is sent what (src/privacy.stet and src/access.stet):
- A buyer is sent only their own purchases. A reseller's sales go only to her people and the staff. Neither list leaves one out.
- Only staff and a sale's reseller can look up its buyer's name and address. That they get that sale's buyer, and not another's, is only tested. The compiler checks that no other code reads those details, but for the job that mails the buyer and the rule that compares their address with the sale's.
- A dispute's reason is only given out to staff and to its party's people. The compiler checks that no other code reads it.
- For anyone but staff, the words of a hidden comment make no difference to a sale, a purchase or a list of either, even when it's refused.

These are proved of each review's card. That the rest of a party's page gives nothing away is only tested.
- Only staff can tell from it what a hidden comment says, or what a hidden item is. Every other item is as the sale has it.
- Only staff and a party's own people can tell from it that the party has disputed the review.
- It never has an earlier ruling, or who made the latest.

These are proved of a search (src/search.stet):
- A review matches just when each word is part of its item, its comment, a reply, a dispute's reason or a ruling's note that the person may read, and isn't followed there by an accent. That's once both are in the form that's searched. Making that form, which ignores capitals and the like, and splitting what's typed into words, are only tested.
- So a hidden comment and an earlier ruling's note are found only by staff, a reason only by staff and its party's people, and a hidden item only by staff, the buyer and the reseller's people.
- For anyone but staff, the words of a hidden comment make no difference to which reviews match.
- A page has at most 10 reviews, and each is a match. The count is the number of matches in the whole list that's searched. That the pages have every match, and that it's the right list, are only tested.
- A search saves nothing, which the compiler checks.

Where the proofs stop:
- They say what a sale, a purchase, a list or a search holds when it's sent. That someone who may see it isn't refused is only tested.
- They take Stet's store on trust. That no figure misses a review also assumes that the store has finished indexing it.
- They say nothing of a call that panics, or that the store turns down, as when its disk is full.
- The rules are about this build's changes, and rows that another release saved aren't checked again.

## What's checked at every change
These aren't proved, but a change that broke one wouldn't be saved:
- Nobody who works for a party is made staff or an admin, whichever mutation gives the role.
- An account's mailbox comes from the address that it signs in with.
- Only staff set someone else's name.

## What's only tested
- Everything on the page: its figures, lists, forms and messages, and that it sends what the buyer ticked and what staff chose. Both of those forms are compared with a model through drawn steps, such as changes to the list, other rulings, sign-ins, reloads and Back. Each has to keep what was chosen, be stopped just once by a change, and come back whole or start over with its text quoted.
- That the form for a dispute, a reply or a sale keeps the party that it was opened for, and that a writer who has been moved is told why, and can copy their text.
- Signing in, and that an address has to be confirmed. That two spellings of one give the same mailbox and find the same account, and that addresses which only look alike have different mailboxes.
- That the pages of a party's three lists have each review once, in order, and that the board has every party. They and the figures are compared with a plain tally.
- That a search's pages have each match once, in order, with each but the last full. They're compared with a plain model for each kind of person. Splitting what's typed into words, that capitals, curly apostrophes, invisible characters and an accent's encoding make no difference, the limit of 100 characters, and that the search stays in the address.
- The staff's list of waiting reviews and their count, their list of a review's rulings, and that a party is shown its own dispute as open or answered.
- That no other route gives away a hidden comment or item, a dispute, an earlier ruling or who ruled, and that none tells other members who a buyer is. These tests find each route by themselves, so they cover new ones too.
- That the history's pages have each change once, newest first. How it's shown, removing a reply, that no two parties or problems read alike, and the mail.
- That a party and an invitation are saved as staff sent them, and that an invitation which can't be mailed is refused.
- That someone who was saved as both staff and a party's worker is marked, and can be made a member. That a review from before there were rulings can be disputed and ruled on.
- That each screen fits a phone with the longest texts.
- People acting at once, lost replies, crashes and restarts. The built server is run with 2,000 sales, 2,000 changes to the list, 1,500 disputes and 2,300 rulings, and has to search 10,000 reviews within a second.

No native speaker has read the Indonesian. The mail for joining, invitations and passwords is only in English. A sale can't name a buyer whose address has letters such as é before its @. The server does let such an address join, given a mail relay that offers SMTPUTF8, but Chromium's form refuses it. The lists of accounts, of parties, of one reseller's sales, of one buyer's purchases and of one review's rulings are each sent whole, so they'd need paging on the server beyond a few thousand rows. Before compression, 20,000 accounts come to 3.3 MB, and the ratings of 5,000 parties to 1 MB.

A search has no index, and reads its whole list. With 10,000 reviews that each have three replies, three disputes and a ruling, all at their longest, it takes about 0.2 s, or 0.6 s if they're all emoji or accented Latin letters. Those 49 million characters take up to about 1 s in Greek, and 1.2 to 3.5 s if every letter has accents to be stacked or put in order, which misses the target of a second. With only the longest items and comments, even those take under 0.5 s. A tab that shows a search runs it again after every save, so many of those at once would keep the server busy.

## Reading the code
- share/charging.stet is the rule for who receives a rating.
- src/ is the server. state.stet has its data and rules, and access.stet says who may see and do what. search.stet says which reviews a search finds, and likeness.stet which texts look the same. privacy.stet and rating_proofs.stet hold only proofs. The other files export what the page calls, and each .tests file tests its part through the page too.
- site/src/ has the screens, and site/catalogs/id.json their Indonesian.

The page uses Stet's look, data table, tabs, dialogs, menus, combobox, toasts, tooltips, icons and stored drafts. It leaves out extra/sortable, which could move problems between the list's three columns, since a slip of the finger shouldn't change who is charged. The search box is a plain form, since the data table's needs a table, and the reviews are cards. The stars and the bars are drawn by hand, since Stet has no part for them.

## Putting it online
Stet's pages are experimental.

For a hosting service, run `stet release --verify --target x86_64-linux-gnu` and then `stet deploy docker`, which adds a Dockerfile and out/backup. Ship everything in out/, and give it these settings. `stet doc DEPLOY BACKUPS` has the rest.
- HOST=0.0.0.0 serves other machines, and PORT is 8080 by default. HOSTS lists the names that people call it by, separated by commas, such as notes.example.com or a router's nas.lan or nas.fritz.box. The server refuses any other, apart from an address or a local name such as localhost.
- STET_BEHIND_PROXY=https says that a proxy in front of it handles TLS. With no proxy, as on a local network, set it to `none`. Passwords and cookies then travel unencrypted.
- DATA is the folder that it saves in, which has to be on a disk that lasts. After the first start, set DATA_THERE=1, so that it won't start empty if that disk is missing. Back it up with `out/backup --from FOLDER --to NEW_FOLDER`, and never with cp.
- ADMIN_EMAIL and ADMIN_PASSWORD add an admin. Use an address that's yours, since its mail can reset the password. If no admin can sign in, a new address adds another.
- SMTP is the mail relay's HOST:PORT, and SMTP_LOGIN is user:password@HOST if it needs a login. MAIL_FROM is the sender's address, and SITE_URL is where a mail's links lead.

Once an item has been hidden, or a review disputed or ruled on, a release from before that was possible refuses the data, since it would lose that (`stet doc STORE-MIGRATIONS.back`).
