# Notes

## Open questions
None.

## Rules that must always hold
A *party* is a maker, a reseller or a courier. The screens call them *partners*.

### Reviews
- Only the buyer who is named on a sale can review it.
- A sale is reviewed only once. Nobody can change or remove what the buyer wrote, not even staff.
- Every figure and list counts a review as its rulings have left it, or as the buyer ticked it if it has none.
- A party that's charged with a problem receives the buyer's rating, once, however many problems it's charged with. The others receive nothing from that review.
- A review with no problems counts for all three.
- A review rates the parties of its own sale, and until a ruling says otherwise, charges each problem as the staff's list did when it was written.
- Nobody reviews a sale in which the party that they work for took part.
- A canceled sale is never reviewed, and a reviewed sale is never canceled.
- Each review of a party's sales is either counted for it or charged to others, and never both, in its figures and its lists alike. A struck-out review is neither, and is in no figure.
- A party replies only to a review whose stars it receives at that moment. A reply stays when the stars move.
- A hidden comment can be read only by staff, and not even by its author. Hiding it changes no figure.
- A hidden item can be read only by staff, the sale's buyer and its reseller's people. Hiding it changes no figure.

### Disputes and rulings
- Only someone who works for a party that now receives a review's stars disputes it, in that party's name. Each party does so once at most.
- A dispute changes no figure. Only staff and its party's people can read it, or tell that it exists.
- A dispute is open until the next ruling on its review, which answers every open one.
- Only staff rule. Nobody rules on a review that they wrote or disputed, or while they work for one of its parties.
- A ruling lets a review stand just as it was, charges it afresh, or strikes it out. A struck-out review's sale still can't be reviewed again or canceled.
- A ruling is refused once if another ruling or dispute has come since its form was opened, whatever else its sender has done since.
- Nothing changes or removes a dispute's reason or an earlier ruling.
- Rulings don't change the list of problems, and changes to the list leave them alone.
- Only staff see earlier rulings, and who made any ruling.

### Forms
- A review or a ruling is saved with just the ticks and parties that its sender chose, or else they're stopped to look again.
- Nothing is saved in the name of a party other than the one that its form named.

### Searching
- A search only narrows a list. Its pages have each match once, in the list's order, and their number is the count that it shows.
- Searching saves nothing, and changes no figure.
- Words that someone may not read make no difference to their search, neither to its matches nor to its count.

### Sales
- Only someone who works for a reseller can record a sale, and only in that reseller's name.
- A sale names one maker, one reseller and one courier, none of them paused when it's recorded.
- A sale is saved as it was typed, and dated when it's recorded. Its buyer's details belong to its reseller.
- A sale is never removed or rewritten. It can only be canceled, and then it says truly whether the buyer, the reseller or staff did that.
- From 15 minutes after a sale is recorded, only its buyer or staff can cancel it.

### Staff
- Only staff change the list of problems, the parties, and who works for them.
- No change makes anyone both staff and someone who works for a party. An admin counts as staff.
- Only staff hide a comment or an item, and nobody replies in the name of a party that they don't work for.
- A party is never removed, and never becomes another kind of party.
- A problem is retired, and never removed.
- Each change to the list is in its history, with who made it and when. The history is never rewritten.

### Who may see and do what
| Who | Sees | Does |
|-|-|-|
| A visitor | The sign-in page | Joins, or signs in |
| Anyone who is signed in | Every party's rating and reviews, without the buyers' names, and each review's latest ruling. The list of problems and its whole history | |
| A buyer | The sales that name their address | Reviews each once, or cancels one that isn't theirs |
| Someone who works for a party | That party's disputes | Replies to reviews that count for that party, and disputes them |
| Someone who works for a reseller | That reseller's sales, with the buyers' names and addresses | Records sales, and cancels one that's less than 15 minutes old |
| Staff | Every reseller's sales, every account, and every dispute and ruling | Rule on reviews, keep the list and the parties, say who works for whom, cancel sales, hide comments and items, and remove replies |
| An admin | The same as staff | Also gives out roles |

## Other rules
- A buyer is named by an email address, and needs no account when the sale is recorded. It's waiting for them when they join with that address.
- A person works for at most one party, and a party may have several people.
- An invitation to an address that can't be mailed, such as a%b@example.com, is refused at the email field, and saves nothing.
- Inviting someone again, before they've accepted, replaces their name, role and party with those on the form. A blank party means none.
- Giving staff a party, giving a role to someone who has a party, and an invitation with both are each refused, with a message that says which to clear first.
- Someone who was saved as both staff and a party's worker stays so, and is marked in the list of people. Either can be cleared. Until then they can't be given another party, or any role but member.
- A reseller can't name herself, or anyone else from her shop, as a sale's buyer.
- Once a reseller can no longer cancel a sale that's waiting for its review, its screen tells her to ask the staff.
- Someone who may cancel a sale in two capacities is recorded as the first of buyer, staff and reseller.
- Until there's a ruling, five stars with a ticked problem go only to the party at fault, and one star with nothing ticked counts for all three.
- Moving a problem to another party leaves old reviews alone.
- A rating is the plain average of the stars that a party has received, to a tenth, with a half rounded up. A party that has received none has no rating.
- "Stars lost" is how far each review fell short of five, for each party that received it.
- There's no deadline for a review, and the app doesn't know when a parcel arrives.
- If the list of problems changes while a buyer's form is open, their review is stopped once, so that they can look again. That's so even if it was changed back, or they've signed in again since.
- The history comes 30 changes at a time, newest first, and has each change once.
- The history shows a rewording with its old and new words, in each language that was changed.
- An unsent review is put back whole after Back or a reload. If the list has changed since its form was opened, even if it was changed back, the form starts blank, and a notice above it quotes the review until that's discarded.
- An unsent review or ruling stays on its device, for the same account's next sign-in, until it's sent or discarded, or hasn't been opened for six months.
- A review keeps the words that its buyer ticked. A scorecard counts them under the problem's present words.
- A problem needs words in both languages, and no two that can be ticked read alike.
- No two parties of one kind have the same name in the same town.
- Capitals, extra spaces and invisible characters don't make two problems or two parties different.
- A party is named with its town on a sale, on a review and as someone's workplace.
- A paused party keeps its rating, and its earlier sales can still be reviewed.
- A review shows every member what was sold, unless staff hide that item. The reseller and the staff can tell who wrote it.
- An item is hidden, and shown again, apart from the comment. Staff still read it on the review, marked as hidden. For everyone else the review says that staff hid it, though the buyer and the reseller's people still see it as part of their own sale.
- A party has at most one reply under a review. Once it's removed, by them or by staff, they can write another.
- The form for a dispute, a reply or a new sale names the party that its writer worked for when they opened it. If they no longer do, it's refused and keeps their text. If the move takes the form's screen away, a notice quotes the text.
- Someone whom staff move from a party while their page is open is told so, in a message that stays until it's dismissed.
- A dispute's reason and a ruling's note can't be blank, and have 600 characters at most. There's no deadline for either, and neither is mailed to anyone.
- The staff's screen of disputes has each waiting review once, 10 at a time. A review has waited since the oldest of its open disputes.
- A ruling that charges afresh may use today's list, and any problem that the buyer ticked or that any earlier ruling gave that review. It gives each problem once, to any one of the three parties, and keeps the words that the problem had on the day of the ruling.
- The form for a ruling starts from the present charges. A struck-out review has none, so its form starts with nothing ticked. A problem that's retired after staff have ticked it stays on their form, and the ruling is refused until they untick it, unless the review may keep it.
- A problem that staff tick starts with the party that's now charged with it, or else with the list's, and keeps that until they change it. Once they've begun, changes to the list and other rulings don't alter their verdict, ticks or parties.
- When a ruling is refused because another ruling or dispute has come, the form shows what's new and keeps all that it had. It can then be sent again.
- An unsent ruling is put back whole after Back or a reload. If another ruling or a dispute has come since its form was opened, the form starts over, and a notice above it quotes the note.
- "Ruled on" has each review of a party's sales that has a ruling, once, latest ruling first, 10 at a time. In the other two lists a review keeps the place that its own date gives it.
- Staff read a review's earlier rulings on the screen where they rule on it, even if they may not rule on that one.
- Any member can search the open list on a party's page. What's typed is split into words at white space. A review matches if each word is somewhere in its item, its comment, a reply, a dispute's reason or a ruling's note, in any order. Parties' names and problems' words aren't searched.
- Each person searches all that they may read. That includes two texts that aren't on their card: an earlier ruling's note for staff, and a hidden item for its buyer and its reseller's people.
- In what's typed and what's searched alike, ‘ and ’ count as ', an accented letter is the same however it's encoded, and invisible characters are ignored. A search that has only invisible characters is blank. Saved text isn't altered.
- Capitals make no difference to a search, but accents do, even on a letter that has no accented character of its own. Part of a word is enough, and no character has a special meaning.
- A search is sent by its button or by Enter. It says how many match in the whole list, and they come 10 at a time, with each page but the last full. A blank one shows the whole list, with no count.
- A search has 100 characters at most, counting its spaces, and a longer one is refused.
- A search is in the page's address, so it stays through other pages, other lists, a reload and Back. A new one starts at the first page. The figures beside the lists stay those of all the party's reviews.
- A struck-out review is marked on its card, in its buyer's purchases and in its reseller's sales.
- The buyer is mailed a link when the sale is recorded, unless it's canceled or reviewed before the mail goes.
