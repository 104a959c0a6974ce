# Notes

## Open questions
1. **Should a reseller be able to cancel a sale that really happened?** Today she can for 24 hours, with no reason, even while the buyer is writing the review. With same-day delivery she can cancel each sale whose buyer complains, and only her own list of sales shows it. Instead, staff could approve each one, or the buyer could still review it.
2. **Who checks that a sale happened, and can a false review be struck out?** Nobody does, and it can't. A reseller who names a second address of her own, even sari+1@ for sari@, can give herself five stars or any maker or courier one, as often as she likes. She can also leave a bad sale unrecorded. Staff can read her sales and pause her, but the ratings stay. Instead, staff could void a review, which "never changed or removed" now forbids.
3. **May staff work for a party?** Today they may, and they choose their own. So one can leave their party, review its sale and go back, or join any party and reply in its name, and no history shows it. They can also hide its bad comments, and cancel its sales at any time. Instead, only someone else could set a person's party, or staff could have none.
4. **Should staff be able to hide what was sold?** A review shows every member the reseller's words for the item. If she puts the buyer's name or an insult there, it stays for good, since hiding covers only the comment.
5. **If staff move a problem to another party, should old reviews move too?** Today they don't. A review is charged by the list as its buyer saw it, so nobody's rating changes behind their back.
6. **Should five stars with a ticked problem reward the party at fault?** The brief says that they receive the buyer's rating, so today they get five stars and the others get none. The form shows this before it's sent.
7. **Should one star with nothing ticked count against all three?** The brief says so, and it does. The form asks the buyer to tick what went wrong, but doesn't insist.
8. **Do all buyers have email?** A buyer is named by an email address, since that's what an account confirms.
9. **Should members be able to read the list's whole history?** All of it is kept, but only the newest 30 changes are shown, so a move drops out of sight after 30 more edits, even for an admin.

## Rules that must always hold
A *party* is a maker, a reseller or a courier. The screens call them *partners*.

### Reviews
- Only the buyer who is named on a sale can review it.
- A sale is reviewed only once. Nobody can change or remove the review, not even staff.
- A party that answers for a ticked problem receives the buyer's rating, once, however many of its problems were ticked. The others receive nothing from that review.
- A review with no problems counts for all three.
- A review rates the parties of its own sale, and charges each problem as the staff's list did at that moment.
- Nobody reviews a sale in which the party that they work for took part.
- A canceled sale is never reviewed, and a reviewed sale is never canceled.
- Each review of a party's sales is either counted for it or charged to others, and never both, in its figures and its lists alike.
- A party replies only to a review whose stars it received.
- A hidden comment can be read only by staff, and not even by its author. The review's stars and problems still count.

### Sales
- Only someone who works for a reseller can record a sale, and only in that reseller's name.
- A sale names one maker, one reseller and one courier, none of them paused when it's recorded.
- A sale is saved as it was typed, and dated when it's recorded. Its buyer's details belong to its reseller.
- A sale is never removed or rewritten. It can only be canceled, and then it says truly whether the buyer, the reseller or staff did that.

### Staff
- Only staff change the list of problems, the parties, and who works for them.
- Only staff hide a comment, and nobody replies in the name of a party that they don't work for.
- A party is never removed, and never becomes another kind of party.
- A problem is retired, and never removed.
- Each change to the list is in its history, with who made it and when. The history is never rewritten.

### Who may see and do what
| Who | Sees | Does |
|-|-|-|
| A visitor | The sign-in page | Joins, or signs in |
| Anyone who is signed in | Every party's rating and reviews, without the buyers' names. The list of problems and its history | |
| A buyer | The sales that name their address | Reviews each once, or cancels one that isn't theirs |
| Someone who works for a party | The same as anyone | Replies to reviews that counted for that party |
| Someone who works for a reseller | That reseller's sales, with the buyers' names and addresses | Records sales, and cancels one within 24 hours |
| Staff | Every reseller's sales, and every account | Keep the list and the parties, say who works for whom, cancel sales, hide comments and remove replies |
| An admin | The same as staff | Also gives out roles |

## Other rules
- A buyer needs no account when the sale is recorded. It's waiting for them when they join with that address.
- A person works for at most one party, and a party may have several people.
- Inviting someone again, before they've accepted, replaces their name, role and party with those on the form. A blank party means none.
- A reseller can't name herself, or anyone else from her shop, as a sale's buyer.
- Someone who may cancel a sale in two capacities is recorded as the first of buyer, staff and reseller.
- A rating is the plain average of the stars that a party has received, to a tenth, with a half rounded up. A party that has received none has no rating.
- "Stars lost" is how far each review fell short of five, for each party that received it.
- There's no deadline for a review, and the app doesn't know when a parcel arrives.
- If the list of problems changes while a buyer's form is open, their review is stopped once, so that they can look again.
- The history shows a rewording with its old and new words, in each language that was changed.
- An unsent review is put back after Back or a reload. If the list has changed by then, the form starts blank, and the comment is quoted in a notice.
- A review keeps the words that its buyer ticked. A scorecard counts them under the problem's present words.
- A problem needs words in both languages, and no two that can be ticked read alike.
- No two parties of one kind have the same name in the same town.
- Capitals, extra spaces and invisible characters don't make two problems or two parties different.
- A party is named with its town on a sale, on a review and as someone's workplace.
- A paused party keeps its rating, and its earlier sales can still be reviewed.
- A review shows every member what was sold. The reseller and the staff can tell who wrote it.
- A party has at most one reply under a review. Once it's removed, by them or by staff, they can write another.
- The buyer is mailed a link when the sale is recorded, unless it's canceled or reviewed before the mail goes.
