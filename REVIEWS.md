# Reviews
Each review describes the commit that it names. Of the bugs below, only 4 and 5 of the second review are still there.

## 2027-01-08, of 414f045

### What I tried
- **The built server:** a visitor and an outsider on 11 exports, 50 rounds of racing reviews, cancels, disputes and rulings, a kill between two pages of a search, look-alike addresses, and odd text in searches. Only bug 3 came of those.
- **The largest input:** 10,000 reviews, each with three replies, three disputes and a ruling at their longest. Every search took under 0.7 s, even with 50 words or all emoji.
- **The page, in scenes:** double presses, lost replies, a slow or dead network, reloads, Back, a restart under an open form, staff who are demoted or disabled with a tab open, and other people's changes under each of the forms for a ruling, a dispute and a review. I saw bugs 1, 2(a) and 3 in Chromium too.

I found no leak, no lost saved data, and no figure that disagreed with the saved reviews.

### Bugs, worst first
Each starts from `open_market()` in src/market.tests. Agus is staff, and Budi works for the courier, Kilat.

**1. A ruling charges a party that staff didn't choose, with no warning.**
- *Input:* Dewi gives 1 star and ticks nothing. The admin opens the form for a ruling, chooses "Charge it afresh" and ticks "Parcel crushed or wet", which shows Courier. She types the note "The courier crushed it." Meanwhile Agus moves that problem to the maker on the list. She presses "Send the ruling" once.
- *Right:* Kilat is charged, as she chose, or else she's stopped to look again, as a buyer is. README.md says that the page sends "what staff chose".
- *Seen:* her choice and the preview turn to Maker by themselves, with no message, and the first press saves. Dapur Nenek has 1.0 from 1 and Kilat has no rating. Every member reads "The courier crushed it." above "Parcel crushed or wet · Dapur Nenek".

**2. A ruling is accepted although another ruling or a dispute has come since its form was opened.**
- *Input (a):* Dewi gives 1 star with a comment, and ticks "Arrived late". The admin opens the form, chooses "Charge it afresh", ticks "Stale or expired" as well, and types a note. She presses "Hide this comment" on that screen, on a slow connection (`:late_request(2s)`). Within those two seconds Agus strikes the review out. Ten seconds later she presses "Send the ruling" once.
- *Input (b), on a good connection:* Budi has replied to a review. The admin fills in the form, and then Budi disputes it. Eleven minutes later she removes his reply on that screen, and presses "Send the ruling" once.
- *Right:* that press is refused. NOTES.md has it as a rule that must always hold: "A ruling is refused if another ruling or dispute has come since its form was opened."
- *Seen:* both are saved at the first press. In (a), Agus's striking out is undone, and "Arrived late" has dropped out of her ruling though she never unticked it. So the maker alone gets the star, where she had charged the maker and the courier. In (b), Budi's dispute is marked as answered, as it also is if it comes in place of Agus's ruling in (a).

**3. A search misses a word that's on the card, if its accent was typed as a separate character.** This one is minor.
- *Input:* a comment of "Enak café" whose é is e followed by U+0301, as pasted text can have. Search for "café" with the usual é (U+00E9), and then for "cafe".
- *Right:* 1 match and then none, as for a comment with the usual é, which looks just the same. NOTES.md says that a review matches if each word is in its comment, and that accents make a difference.
- *Seen:* "café" has no matches, and "cafe" has 1.

### For the owner to decide
I saw each of these. The first four are gaps that README.md or NOTES.md names.
- **A reseller can review her own sale from a second address.** sari+2@example.com was enough, and most providers deliver that to Sari's own inbox. Its five stars counted for all three parties.
- **A note that quotes a hidden comment gives it to every member,** on the card and by search. Letting the review stand again with another note did end that.
- **A search can match words that aren't on the card,** as NOTES.md asks about: an earlier note for staff, and a hidden item for its buyer and its reseller. Nobody else found them.
- **Long lists have a cost.** With 50 clients searching those 10,000 reviews nonstop, a search took up to 1.1 s, and saves stayed under 0.03 s. One buyer's list of 10,000 such purchases took 0.9 s, and was refused with a 507 when their texts were all emoji.
- **Nobody with an address such as zoé@example.com can be a buyer.** The server lets it join, but Chromium's form doesn't, and a sale that names it is refused. README.md called it accepted.
- **A new review can close a dispute that's being typed.** If that card was the page's tenth, it moves to the next page and its form goes. The text is quoted in a notice, and has to be copied back.
- **Other look-alikes don't match in a search either.** "jum'at" doesn't find "Jum’at", with the curly apostrophe that phones type, and "terlambat" doesn't find that word with a soft hyphen in it.

## 2027-01-08, a second review, of 4861d42
The code is the same as for the review above. I looked where that one didn't, and didn't try its bugs again.

### What I tried
- **Accounts:** a session that ends under an open form, a shared device, expired invitations, two admins who demote and disable each other at once, and restarts with another ADMIN_EMAIL.
- **The other forms and lists:** recording a sale, inviting, giving someone a party and editing a problem, while others change things, and a sale with lost replies or a full disk. Searching, sorting and filtering the tables, Indonesian, Jakarta's time zone, and markup and control characters on a card.
- **Mail, from the built server to a relay of my own:** odd addresses and items, bad and full mailboxes among good ones, and a relay that's busy or over its quota. Mail that the relay put off went five minutes later.
- **Upgrades:** 6,000 reviews saved by the build of a51161e had the same figures as soon as this one started. After a ruling, two earlier builds refused the data and left it whole. Rulings kept their order when the clock went back.

I found no leak, no lost saved data and no bug in the server. I didn't try backups or the Docker image.

### Bugs, worst first
Each starts from `open_market()` in src/market.tests. I saw 1, 2 and 3(a) in Chromium as well as in scenes. In all three the form's preview does show the new charges, but nothing says that they've changed.

**1. A buyer's stars come back without her tick, so a late parcel counts against the reseller.**
- *Input:* Dewi chooses 1 star, ticks "Arrived late" and types "Nine days." While her form is open, staff move that problem to the maker and back again, or retire and restore it. Her form still has the tick. She reloads, or follows the link to Kilat and goes Back, and presses "Send my review" once.
- *Right:* only Kilat receives the star, or else the form is blank. NOTES.md says that an unsent review is put back, and that it starts blank if the list has changed.
- *Seen:* the star and the comment are back, and the tick isn't. There's only the usual warning that nothing is ticked. The first press saves, and all three parties have 1.0 from 1. It's the same if staff undo their change while she's away from the form.

**2. After signing in again, a buyer isn't stopped by a change to the list.**
- *Input:* Dewi chooses 1 star and ticks "Arrived late". Her session ends with the form open, because she changes her password on another device. Staff move that problem to the reseller. She signs in at "Your session has ended", and presses "Send my review" once.
- *Right:* that press is refused, as it is if her session hasn't ended. NOTES.md says: "If the list of problems changes while a buyer's form is open, their review is stopped once."
- *Seen:* it's saved. Warung Sari has 1.0 from 1, and Kilat has no rating. If staff retire the problem instead, her tick is dropped and all three get the star. I saw that with a session that ran out after its 30 days too.
- The form for a ruling has the same gap, which is a third way into bug 2 of the review above. A striking out that came while Agus was signed out was undone at his first press.

**3. An unsent ruling comes back with a different party charged.** Unlike bug 1 of the review above, nobody has to move a problem.
- *Input (a):* Dewi gives 1 star and ticks nothing. The admin chooses "Charge it afresh", ticks "Arrived late" and gives it to the maker. She goes to her account, switches to Indonesian, and goes Back twice. She types a note and sends the ruling.
- *Input (b):* she fills in the same, with a note, goes to Problems, rewords that one as "Came late", and goes Back.
- *Right:* the maker is still chosen, as after a plain reload, or else the form starts over. README.md says that the page sends "what staff chose".
- *Seen:* the verdict and the tick are back, but the party is now the courier. In (a) there's no notice, and Kilat gets 1.0 from 1 while Dapur Nenek has no rating. In (b) a notice quotes the note, and doesn't mention the party.

**4. A buyer who works for one of a sale's parties has no way to cancel it.**
- *Input:* Sari records a sale that names Budi, who works for Kilat and didn't buy it. He opens it under Purchases.
- *Right:* he's offered "I didn't buy this". NOTES.md says that a buyer "cancels one that isn't theirs", and the server accepts that call from him.
- *Seen:* he's told that he can't review it, and there's no button. Sari's screen goes on offering to ask him for a review.

**5. Three small ones in the list of people.**
- Budi works for JNE in Garut, and his row says "JNE, Garut". Searching for that, or for "Garut", should find him, and gives "No results". In Indonesian "Anggota" finds nobody, though it's on every member's row, and "member" finds them.
- The admin chooses Kilat for Sari, a colleague gives her Dapur Nenek meanwhile, and the admin saves. The dialog should name Dapur Nenek, and asks "Keep mine" or "Use theirs" under "This changed to “0668a13e0953f087b176d8dd5b07a82c”".
- In Indonesian, a member who opens /people is told "You don't have permission to do that." in English. So is a member of staff who invites someone whom an admin has already invited as staff. README.md says that the page is in both languages.

### For the owner to decide
I saw each of these.
- **A form that's open follows its writer to a new party.** Budi typed a dispute on Kilat's page, staff moved him to Dapur Nenek, and he sent it. It used up Dapur Nenek's one dispute, and its people read "Dapur packs badly". A sale that Sari had typed went to her new shop in the same way. Neither form says in whose name it's sent.
- **A reseller can have the app mail anyone, in her own words.** 300 sales to one address gave 300 mails within seconds, though she canceled half of them at once. The buyer's name and the item go into the mail as they were sent, with any link in them.
- **An expired invitation keeps a buyer out.** If staff have invited her address and she didn't use the link within a week, she can't join to review her purchase, and is told to ask for another.
- **A buyer isn't told her reseller's town** in her purchases, or on the form until she chooses her stars. With two shops of one name, she may press "I didn't buy this" without knowing which it was. NOTES.md has the town "on a sale".
- **A comment can be 13,000 pixels tall,** if it's 598 line breaks between two letters. It pushes the later reviews on that page out of sight until staff hide it.
