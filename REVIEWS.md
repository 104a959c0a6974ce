# Reviews

## 2027-01-08, of 414f045

### What I tried
- **The built server:** a visitor and an outsider on 11 exports, 50 rounds of racing reviews, cancels, disputes and rulings, a kill between two pages of a search, look-alike addresses, and odd text in searches. Only bug 3 came of those.
- **The largest input:** 10,000 reviews, each with three replies, three disputes and a ruling at their longest. Every search took under 0.7 s, even with 50 words or all emoji.
- **The page, in scenes:** double presses, lost replies, a slow or dead network, reloads, Back, a restart under an open form, staff who are demoted or disabled with a tab open, and other people's changes under each of the forms for a ruling, a dispute and a review. I saw bugs 1, 2(a) and 3 in Chromium too.

I found no leak, no lost saved data, and no figure that disagreed with the saved reviews.

### Bugs, worst first
Each starts from `open_market()` in src/market.tests. Agus is staff, and Budi works for the courier, Kilat.

**1. A ruling charges a party that staff didn't choose, with no warning.**
- *Input:* Dewi gives 1 star and ticks nothing. The admin opens the form for a ruling, chooses "Charge it afresh" and ticks "Parcel crushed or wet", which shows Courier. She types the note "The courier crushed it." Meanwhile Agus moves that problem to the maker on the list. She presses "Send the ruling" once.
- *Right:* Kilat is charged, as she chose, or else she's stopped to look again, as a buyer is. README.md says that the page sends "what staff chose".
- *Seen:* her choice and the preview turn to Maker by themselves, with no message, and the first press saves. Dapur Nenek has 1.0 from 1 and Kilat has no rating. Every member reads "The courier crushed it." above "Parcel crushed or wet · Dapur Nenek".

**2. A ruling is accepted although another ruling or a dispute has come since its form was opened.**
- *Input (a):* Dewi gives 1 star with a comment, and ticks "Arrived late". The admin opens the form, chooses "Charge it afresh", ticks "Stale or expired" as well, and types a note. She presses "Hide this comment" on that screen, on a slow connection (`:late_request(2s)`). Within those two seconds Agus strikes the review out. Ten seconds later she presses "Send the ruling" once.
- *Input (b), on a good connection:* Budi has replied to a review. The admin fills in the form, and then Budi disputes it. Eleven minutes later she removes his reply on that screen, and presses "Send the ruling" once.
- *Right:* that press is refused. NOTES.md has it as a rule that must always hold: "A ruling is refused if another ruling or dispute has come since its form was opened."
- *Seen:* both are saved at the first press. In (a), Agus's striking out is undone, and "Arrived late" has dropped out of her ruling though she never unticked it. So the maker alone gets the star, where she had charged the maker and the courier. In (b), Budi's dispute is marked as answered, as it also is if it comes in place of Agus's ruling in (a).

**3. A search misses a word that's on the card, if its accent was typed as a separate character.** This one is minor.
- *Input:* a comment of "Enak café" whose é is e followed by U+0301, as pasted text can have. Search for "café" with the usual é (U+00E9), and then for "cafe".
- *Right:* 1 match and then none, as for a comment with the usual é, which looks just the same. NOTES.md says that a review matches if each word is in its comment, and that accents make a difference.
- *Seen:* "café" has no matches, and "cafe" has 1.

### For the owner to decide
I saw each of these. The first four are gaps that README.md or NOTES.md names.
- **A reseller can review her own sale from a second address.** sari+2@example.com was enough, and most providers deliver that to Sari's own inbox. Its five stars counted for all three parties.
- **A note that quotes a hidden comment gives it to every member,** on the card and by search. Letting the review stand again with another note did end that.
- **A search can match words that aren't on the card,** as NOTES.md asks about: an earlier note for staff, and a hidden item for its buyer and its reseller. Nobody else found them.
- **Long lists have a cost.** With 50 clients searching those 10,000 reviews nonstop, a search took up to 1.1 s, and saves stayed under 0.03 s. One buyer's list of 10,000 such purchases took 0.9 s, and was refused with a 507 when their texts were all emoji.
- **Nobody with an address such as zoé@example.com can be a buyer.** The server lets it join, but Chromium's form doesn't, and a sale that names it is refused. README.md called it accepted.
- **A new review can close a dispute that's being typed.** If that card was the page's tenth, it moves to the next page and its form goes. The text is quoted in a notice, and has to be copied back.
- **Other look-alikes don't match in a search either.** "jum'at" doesn't find "Jum’at", with the curly apostrophe that phones type, and "terlambat" doesn't find that word with a soft hyphen in it.
