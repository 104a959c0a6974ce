# Notes

## Open questions
None.

## Rules that must always hold
A *party* is a maker, a reseller or a courier. The screens call them *partners*. An admin counts as staff.

### Sales
- Only someone who works for a reseller records a sale, and only in that reseller's name.
- A sale names one maker, one reseller and one courier, none of them paused when it's recorded.
- A sale is saved as it was typed, and dated when it's recorded. Its buyer's details belong to its reseller.
- A sale is never removed or rewritten. It can only be canceled, and then it says truly whether the buyer, the reseller or staff did that. Once it's 15 minutes old, the reseller no longer can.
- No sale is both canceled and reviewed, even if its review is struck out.

### Reviews
- Only the buyer who is named on a sale reviews it, and only once. Nobody reviews a sale of a party that they work for.
- Nobody changes or removes what the buyer wrote, not even staff.
- A review rates the parties of its own sale. It charges each problem as the staff's list did when it was written, until a ruling says otherwise. Every figure and list goes by those charges.
- A party that's charged with any problem receives the buyer's stars, once, and the others receive nothing. A review with no problems counts for all three.
- Each review of a party's sales is either counted for it or charged to others, and never both. A struck-out review is neither, and is in no figure.
- Only a party's own people reply to a review or dispute it in its name, and only while it receives that review's stars.
- Only staff read a hidden comment, and not even its author. Only staff, the buyer and the reseller's people read a hidden item. Hiding either changes no figure.

### Disputes and rulings
- A party disputes a review once at most. That changes no figure, and only staff and the party's people can tell that it has.
- A dispute is open until the next ruling on its review, which answers every open one.
- Only staff rule. Nobody rules on a review that they wrote or disputed, or while they work for one of its parties.
- A ruling lets a review stand just as it was, charges it afresh, or strikes it out. It changes nothing on the list of problems, and no change to the list alters it.
- Nothing changes or removes a dispute or a ruling. Only staff see earlier rulings, and who made any.

### Forms
- A review or a ruling is saved with just the ticks and parties that its sender chose. If things have changed since its form was opened, it's refused once, so that they can look again, whatever else they've done meanwhile. For a review that means any change to the list of problems, even one that's been undone. For a ruling it means another ruling or a dispute.
- Nothing is saved in the name of a party other than the one that its form named.

### Searching
- A search only narrows a list, and saves nothing. Its pages have each match once, in the list's order, and their number is the count that it shows.
- Words that someone may not read make no difference to their search, neither to its matches nor to its count.

### Staff
- Only staff change the list of problems, the parties and who works for them, or hide a comment or an item.
- No change makes anyone both staff and someone who works for a party.
- A party is never removed, and never becomes another kind of party. A problem is retired, and never removed.
- Each change to the list is in its history, with who made it and when. The history is never rewritten.

### Who may see and do what
| Who | Sees | Does |
|-|-|-|
| A visitor | The sign-in page | Joins, or signs in |
| Anyone who is signed in | Every party's rating and reviews, with what was sold but without the buyers' names, and each review's latest ruling. The list of problems and its whole history | Searches a party's reviews |
| A buyer | The sales that name their address | Reviews each once, or cancels one that isn't theirs |
| Someone who works for a party | That party's disputes | Replies to reviews that count for that party, disputes them, and removes its replies |
| Someone who works for a reseller | That reseller's sales, with the buyers' names and addresses, and so who wrote each review | Records sales, and cancels one that's less than 15 minutes old |
| Staff | Every reseller's sales, every account, and every dispute and ruling | Rule on reviews, keep the list and the parties, say who works for whom, cancel sales, hide comments and items, and remove replies |
| An admin | The same as staff | Also gives out roles |

## Other rules

### People and parties
- A person works for at most one party, and a party may have several people.
- Giving staff a party, giving a role to someone who has a party, and an invitation with both are each refused, with a message that says which to clear first.
- Someone whom an earlier release saved as both staff and a party's worker is marked in the list of people. Until either is cleared, they can't be given another party, or any role but member.
- Inviting someone again, before they've accepted, replaces their name, role and party with those on the form. A blank party means none.
- An invitation to an address that can't be mailed, such as a%b@example.com, is refused at the email field, and saves nothing.
- No two parties of one kind have the same name in the same town, and no two problems that can be ticked read alike. Capitals, extra spaces and invisible characters don't make them different.
- A party is named with its town on a sale, on a review and as someone's workplace.
- A paused party keeps its rating, and its earlier sales can still be reviewed.

### The list of problems
- A problem needs words in both languages.
- A review or a ruling keeps the words that a problem had on its day. A scorecard counts them under the present words.
- The history comes 30 changes at a time, newest first. It shows a rewording with its old and new words, in each language that was changed.

### Sales
- A buyer is named by an email address, and needs no account when the sale is recorded. It's waiting for them when they join with that address. They're mailed a link, unless the sale is canceled or reviewed before the mail goes.
- A reseller can't name herself, or anyone else from her shop, as the buyer.
- Once a reseller can no longer cancel a sale that's waiting for its review, its screen tells her to ask the staff.
- Someone who may cancel a sale in two capacities is recorded as the first of buyer, staff and reseller.

### Reviews and ratings
- There's no deadline for a review, a dispute or a ruling, and the app doesn't know when a parcel arrives.
- A rating is the plain average of the stars that a party has received, to a tenth, with a half rounded up. A party that has received none has no rating.
- "Stars lost" is how far each review fell short of five, for each party that received it.
- A party's lists come 10 reviews at a time. "Counted" and "Charged to others" go by each review's own date, newest first. "Ruled on" has each review that has a ruling, once, latest ruling first.
- An item and a comment are hidden, and shown again, apart. Staff still read them on the review, marked as hidden, and everyone else is told there that staff hid them. The buyer and the reseller's people see a hidden item only as part of their own sale.
- A party has at most one reply under a review, which stays when the stars move. Once it's removed, they can write another.
- A struck-out review is marked on its card, in its buyer's purchases and in its reseller's sales.

### Disputes and rulings
- A dispute's reason and a ruling's note can't be blank, and have 600 characters at most. Neither is mailed to anyone.
- The staff's screen of disputes has each waiting review once, 10 at a time, in the order of their oldest open disputes.
- A ruling that charges afresh may use today's list, and any problem that the buyer ticked or an earlier ruling gave that review. It gives each problem once, to any one of the three parties.
- Staff read a review's earlier rulings on the screen where they rule on it, even if they may not rule on that one.

### Forms
- An unsent review or ruling is put back whole after Back or a reload. After a change that would have stopped it, its form starts over instead, and a notice above quotes it until that's discarded.
- The form for a ruling starts from the present charges, of which a struck-out review has none. A new tick starts with the party that's now charged with that problem, or else with the list's.
- Once staff have begun a ruling, only they alter their verdict, ticks and parties. If another ruling or a dispute comes, the form shows it. If a problem that they ticked is retired, and the review may not keep it, the ruling is refused until they untick it.
- The form for a reply, a dispute or a sale names the party that its writer worked for when they opened it. If they no longer do, it's refused and keeps their text. If the move takes the form's screen away, a notice quotes the text.
- Someone whom staff move from a party while their page is open is told so, in a message that stays until it's dismissed.

### Searching
- A search looks in the open list on a party's page. What's typed is split into words at white space, and a review matches if each word is part of its item, its comment, a reply, a dispute's reason or a ruling's note. Parties' names and problems' words aren't searched.
- Each person searches all that they may read. That includes two texts that aren't on their card: an earlier ruling's note for staff, and a hidden item for its buyer and its reseller's people.
- A search ignores capitals, invisible characters and how an accent is encoded, and takes ‘ and ’ for '. Accents themselves do count, even on a letter that has no accented character of its own. No character has a special meaning.
- A search is sent by its button or by Enter, and is refused if it has over 100 characters, counting spaces. It says how many match in the whole list, and each page but the last is full. One with nothing visible in it shows the whole list, with no count.
- A search is in the page's address, so it stays through other pages, other lists, a reload and Back. A new one starts at the first page. It doesn't narrow the figures beside the lists.
