# Provenance Paragraph Reader

A web page that turns an artwork's ownership paragraph into a timeline, and lists the years that
still need documents. It has no server, and what you paste stays in your browser.

1. Click **New work** and paste a provenance, or try one of the three invented examples. The words
   are colored to show how they were read, and what was passed over is listed below them.
2. Drag across the timeline to choose a period of concern, or type its years. Escape cancels a drag.
   **Zoom** fits the chart to the period, with one line for the owners who lie wholly before the
   years in view, and one for those after.
3. Point at any year to light up the words behind its class.
4. Copy the report, download the years as CSV, or print the page.

A note changes no class. But every all-clear gives the work's number of notes, if it has any: "All 13
years are documented, with 2 notes to check" in the heading and the report, and "documented, 2 notes"
in the collection's list. The CSV's last column has all the work's notes on every row.

It's written in Stet, whose pages are experimental. It has been tried only in Chromium.

    stet run --watch    # serves it, with Node 22.15 or later
    stet prove          # proves the claims
    stet test           # runs the tests, some of them in Chromium
    stet release        # writes the site to site/dist

## How it reads

A semicolon is a direct transfer, a period is a possible gap, and a name in parentheses is a dealer.

| The words | What they're taken to say |
|-|-|
| `1931`, `purchased 1931`, `from 1931` | The owner got it in 1931 |
| `by 1931` | The owner had it in 1931, and got it then or at any time before |
| `until 1950`, or `sold 1950` or `from whom it was purchased in 1950` after the name | It left in 1950 |
| `?–1950`, `(–1950)`, `unknown–1950`, `[1935]–1950` | It left in 1950, and the start is unknown |
| `until at least 1950` | The owner had it in 1950, and it left then or at any time after |
| `in 1938`, `exhibited 1938`, `Adler (Christie's, 1938, lot 4)` | The owner had it in 1938 |
| `before 1931`, `after 1931` | 1930 or earlier, 1932 or later. With a month, 1931 is included |
| `c. 1931`, `1931/32`, `late 1930s` | Some year in 1926–1936, 1931–1932, 1936–1939 |
| `(sale, Paris, 1938)`, `sold, Lempertz, 1938`, `Lempertz, 1938, lot 4`, `Christie's, 1938` | It came and went in 1938 |
| `on loan to the Kunsthaus, 1935–40` | The owner had it in 1935 and in 1940. See [Custody](#custody) |
| `lent to Weiss; returned to Roth, 1940` | Roth had it in 1940, and never stopped owning it. See [Returns](#returns) |
| `to the present`, `the present owner`, a final `since 1960` | The owner has it this year |
| `possibly`, `probably`, `?`, `(unconfirmed)` | That date or owner narrows nothing, and documents nothing |
| `[other words]`, or life dates such as `(1870–1942)` after a name | Nothing about ownership |

Each year gets one class.

- **Contradictory:** it lies between two dates that can't both be true, or is one of them.
- **Documented:** the words put the work with a named owner at some time in that year.
- **Uncertain:** any other year.

Ten rules must always hold.

- "By 1931" is never a purchase in 1931.
- A semicolon is never a direct transfer from an owner who is said to have lost the work, unless it
  leads to the taker who is named.
- When an entry is the first to [look back on a loss](#losses-that-are-looked-back-on), its owner never gets
  the work by a direct transfer.
- No all-clear is shown or exported without saying that the work has notes, if it has any.
- Holding a work is never owning it. A holder's name documents no year, and a custody's date is never a
  purchase or a parting.
- A custody never keeps the work with an owner across a possible gap or a loss.
- Knowing of custody changes no owner, date, class or note of a paragraph that has none.
- The date of a [return](#returns) is never a purchase.
- Knowing of returns changes no owner, date, class or note of a paragraph that has none.
- Ligatures and soft hyphens change no owner, date, class or note.

The brief left these choices open.

- "Documented" is about what the paragraph says. The page hasn't seen the documents, and doesn't
  judge whether a transfer was lawful, though it points out words such as "confiscated".
- A direct transfer with no date leaves the years around it uncertain, since either owner could have
  had the work. So do "private collection" and "whereabouts unknown".
- The years at the two ends of a gap are documented, with a caution. But a gap, or an unnamed owner,
  with no whole year inside it makes the years that it touches uncertain, or it would pass unseen.
- The last owner isn't assumed to have the work today, unless the words say so. "Collection of the
  present owner" does, and "the father of the present owner" doesn't, nor any other relative or the
  family. A final "since 1925" or "to the present" says so of anyone, but not "missing since 1925"
  or "since 1925, sold".
- An entry may go on to say that the work was lost, or went to someone who isn't the next owner, as
  in "Roth, 1920, sold to Weiss; Adler, 1950". Its semicolon is then a possible gap, with a note. Of
  the dates after those words, only the handover's is used. Two owners are taken for the same if
  they share a surname. A bare "by descent" or "to his son" makes no gap.
- "Lost", "missing", "whereabouts unknown" and the like are a loss at the start of a phrase, which a dash or
  a colon also begins, or when they're said of "it", "the painting" or "the work". Words such as
  "subsequent", "believed" and "declared" may come first. "Never lost", "who lost his fortune" and a missing
  invoice are no loss. "Never recovered", "never returned" and "never restituted" are losses, with "not"
  too, even if they're meant of a person.
- After a name, "thence by descent" with no heir makes that gap, unless the next owner shares the
  surname or is given by a tie, such as "his son". So do "then by descent", "thence by inheritance" and
  "thence by descent in the family". No date after those words is the owner's, and an earlier "since"
  doesn't reach today.
- "Looted", "confiscated", "theft" and the like make that gap wherever they stand after the name, unless
  they name a taker who is the next owner. The seizure's own year ends the ownership. They make none after
  the entry if the owner is the taker, or in "never confiscated", "previously stolen", "invoice stolen" and
  "bought at a sale of confiscated art". A forced sale gets a note, and is otherwise read as a sale. A
  seizure whose year isn't used cuts no stated years short, so "Roth, 1920–50, looted" documents them all,
  with notes.
- Words of loss or seizure count in square brackets too, as in "[whereabouts unknown]" and
  "[confiscated 1938]", though their dates stay set aside. "[invoice missing]" is no loss.
- Before a name, such words make a gap of the semicolon before them, as in "Roth; looted and sold to
  Adler", unless they bring in that owner as the taker, as in "Roth; looted by Adler".
- Other words can still fix the purchase of an owner who has only "by 1931". In "Roth, until 1931;
  Adler, by 1931", Roth's date and the semicolon put it in 1931. So would "Roth, by 1931", which
  says that Roth had the work in that year.
- It reads English and reasons in whole years, so it misses two months that are out of order within
  one year. A line break isn't punctuation.
- A "by" before words that the page doesn't know is taken for a date's, which claims the least. But
  after a verb, an unknown word with a capital is taken for a person. So the year is exact in
  "purchased by Lammas 1931" and "sold by Lammas 1931 to Adler". "By Whitsun" is known.
- After a verb of getting, a "by" isn't the date's when it brings in a name, an agent, the present
  owner, a will, or a private treaty or sale, and a comma or "in" follows. So "purchased for him by
  Agnew's, 1936" is exact. None of these makes a gap, except that a name straight after "purchased by",
  or after "from whom purchased", is another owner. Months, feasts and events such as "the Anschluss"
  aren't names, but one that the page doesn't know is, as in "acquired in Paris by Lammas, 1931". And
  "Roth, 1920, purchased in Paris by Karl Weiss, 1936" gives Roth two purchases, so it's contradictory,
  with a note.
- Words such as "at least", "before" and "at the latest" count even at a distance, as in "until at
  least his emigration in 1935". They count in brackets or parentheses too, and so does "[possibly]".
  An "about" or "around" that's at a distance is a hedge.
- A date isn't used, and gets a note, if it's said of another party, as in "from Weiss, who bought it
  in 1925", or if its phrase opens with a lower-case word that isn't about having the work, as in
  "director from 1925". A comma starts afresh, so "Adler, ambassador, 1925–50" is ownership. The end
  of a loan is a year in which the owner still had the work.
- "1930 or after 1935" is treated as hedged.
- An "or" within the owner's name, or straight after it, makes the owner doubtful, as "possibly" does.
  One that comes later, as in "Adler, Basel or Zurich", doesn't.
- An ellipsis is a possible gap, in brackets or parentheses too. Any other semicolon or period in
  parentheses ends no entry, unless it's a period that closes them before a capital or another
  parenthesis. It gets a note if another owner may follow it, and is otherwise set aside. A lot or
  a price that looks like a year is set aside too.
- A period between a word and a comma, a colon or a semicolon is an abbreviation's, and not a gap.
- An entry that opens with "his", "her" or "their" before a gift or a bequest to someone reads as it does
  without that word.
- A dash between two semicolons stands for an unnamed owner.
- A word reads the same with a ligature, with a soft hyphen, or broken between lower-case letters by a
  hyphen at a line's end. The paragraph and its quotations stay as pasted, and names are shown as if typed.
  Such a hyphen is kept only in relatives such as "son-in-law", "great-aunt" and "half-brother", so any
  other compound that's broken at its own hyphen is read as one word.

These can still give a false all-clear with no note, and so can the limits under the next headings.

- A citation such as "(Venturi 1930)" can't be told from "(Paris 1930)", and is read as a purchase. So is
  an auction with no lot at a house that the page doesn't know, as in "Adler (Lempertz, 1946)".
- The next owner's purchase is still this one's in "Adler, acquired there in 1946", "Adler, 1946 to Aldgate
  Bank" and "Adler, purchased by the present owner in 1946; Aldgate Bank".
- A second owner who follows only a comma, as in "Adler, 1930, Weiss, Basel", is taken for a place.
- A loss counts only in words that the page knows. "Taken away in 1940" and "sadly lost" aren't losses, and
  in square brackets they get no note. Nor do "[sold to Weiss]" and "[thence by descent]", which are set
  aside.

### Losses that are looked back on

- When an owner gets the work by restitution, repatriation or recovery, the semicolon before their entry is a
  possible gap, with a note, and the entry is no return. The words may come before the name, or after it as
  in "by restitution" and "to whom restituted". They may also be in the entry before, if they name this owner
  or say "from whom".
- Any other restitution gets a note, and so does a recovery in the midst of an ownership. That includes one
  after a custody in the entry, and "Roth, 1950, restituted", where the work may have come or gone. After
  heirs or a relative with just one date, it's taken to have come.
- None of that applies once earlier words, anywhere in the paragraph, have told of a loss, a seizure or a
  recovery. The page doesn't ask whether it's the same loss. An earlier restitution or forced sale doesn't
  count, so a second restitution makes a second gap.
- "After its confiscation", "following the theft", "having been lost", "previously stolen" and "previous
  whereabouts unknown" look back on a loss. They make that same gap before the entry, whatever came earlier,
  and none after it. The next date is the loss's and isn't used, unless a verb or a word such as "by" makes it
  the owner's. Only an entry's first such words count, and "which had been confiscated" aren't among them.
  A name after them needs its "to" or "by", so "after its seizure, Adler" is an unnamed owner, with a note.
- They tell of the owner's own loss if they follow a parting, a sighting, "and" or "until", if the loss is
  dated after the owner's first date, or if they run on into another event, as in "after its seizure sold to
  Weiss". A comma before that event makes them a look back, except in the first entry. So "Six; Roth, 1920,
  after its seizure, sold 1939" has its gap before Roth, and keeps his years documented, with notes. "Roth,
  restituted after its seizure" has a gap on both sides.

### Whose purchase a date is

- After a name, a purchase, a gift or a bequest dates the owner's parting if it's from them or their estate,
  or if the next owner is named as the one who got the work, as in "Adler, purchased in 1946 by Aldgate Bank;
  Aldgate Bank". Someone else who's named there, with only a date after the verb, makes a gap.
- A purchase that could be either owner's says only that this one had the work then. That's so of "where
  acquired" with no seller, "bought from him" and "purchased at his sale". "Purchased from his estate" is a
  parting if it has the entry's last date and another entry follows, and is otherwise either's. So it can give
  a false contradiction when the estate is the earlier owner's. After a dealer, a body or a tie such as "his
  widow", it's their own purchase.
- An auction in a parenthesis after the name is known by a lot, or by a house such as Christie's or Drouot.
  Its date is a purchase only if a word of buying since the last date makes it one, as in "sold to Adler
  (Christie's, 1946)", and "sale" or "auction" before the date makes it a parting. A dealer's lot is the
  dealer's own sale, unless its parenthesis opens with such a house.
- A dash before a year ends a range if it follows a comma, an opening parenthesis, or a start that's unknown
  or in square brackets. So does one that touches its year, even in "Berlin–1946", which may have been meant
  as a purchase. "Berlin – 1946" is still a purchase.

### Custody

A *holder* has the work for its owner, in one of four kinds of *custody*.

| Kind | The words |
|-|-|
| Loan | `lent to`, `on loan to` |
| Deposit | `deposited`, `on deposit` or `stored`, with `at` or `with` |
| Consignment | `consigned to`, `on consignment with` |
| Unsold | An auction that says `unsold`, `bought in` or `withdrawn` |

A custody may be its own entry, or follow the owner's name within theirs. A name followed by "on loan",
"on deposit" or "on consignment", with no other holder, is itself the holder. An auction that went
through is no custody, even if the work was consigned to it, and nor is "Adler, bought in 1936".

- **Whose it is.** It belongs to the owner in whose entry it stands, or else to the owner before it. If it
  comes first, or after a possible gap or a loss, it belongs to a new, unnamed owner. So does one "from"
  someone else, with a note.
- **Its dates.** Each says that its owner had the work then, as "exhibited 1938" does. A hedged custody
  narrows nothing, and casts no doubt on its owner or on the transfer.
- **What follows it.** The mark after an owner's last custody joins that owner to the next, unless a
  [return](#returns) follows, and "his son" passes over holders. A loss, a seizure or a sale in a
  custody's entry counts as it would in the owner's. A holder whose entry goes on to get the work, as in
  "on loan 1935–40, purchased 1940", is the next owner.
- **The timeline** lists it under its owner, with a thin bar from its first stated year to its last. A
  hedged one is dotted, and an undated one has no bar.
- **The findings** name the holder and the kind in each year that an unhedged bar covers. If that year is
  uncertain, the advice is to ask the holder whose the work was. The CSV lists the year's holders under
  "Held by".

The curator has confirmed these choices.

- Dates and a lender may come between the words, as in "lent in 1935 by Roth to the Kunsthaus", and "by"
  brings in a lender as "from" does. "The above", "Roth" and "H. Roth" are Hugo Roth, while "Karl Roth",
  "his widow" and "the heirs of Roth" are someone else. "[unsold]" and "[on loan]" count in their brackets.
- A custody with unhedged dates that follows a completed auction belongs to an unnamed buyer, since no
  auction house keeps a work. One that follows a handover, as in "Roth, sold to Weiss; lent to", is an
  unnamed owner's too. So is "stored with Schenker, 1944, after its confiscation".
- "Consigned to Christie's, 1936" is an auction that went through, and "on consignment with Christie's"
  with no sale or lot is a custody. "Bought in 1936" is unsold only in an auction's own entry, with no
  buyer or seller after it.
- "Roth, 1920, on loan 1935–40" and "his son, on loan" make holders of those names, with a note. In "Roth,
  purchased 1920, on loan 1935", Roth is the owner, and there's no custody.
- A return to the owner, a withdrawal or a move to another town is one of the custody's dates. Within the
  owner's entry, a custody ends with its parenthesis, and the last date of "lent to Weiss, 1935–40, until
  1950" is the owner's.
- A holder also gets the work by a gift or a bequest with no other recipient, or by a sale to them. Within
  the owner's entry that takes a "who" or a "which", as in "lent to Weiss, who bought it in 1940".
- A custody's date that's later than a loss in its entry is hedged, as the 1945 of "1939–45, lost 1941" is.
  If a seizure's year ends the ownership, the two clash instead. A loss with no year cuts none short.
- For the bar, "c. 1935" states 1935, "before 1935" states 1934, and a final "since 1935" reaches today.
  If only some dates are hedged, only their part is dotted.
- After a holder or a lender, a range of 35 years or more in parentheses is life dates, with a note if the
  custody has no other date. A shorter one is the custody's.

Custody has these limits.

- **Other wordings aren't custody.** So "loaned to", "on long-term loan to", "on loan at", "deposited in",
  "in the care of", "Kunsthaus, lent by Roth" and "not sold" can still make an owner of a holder, and give
  a false all-clear. So can "(Graupe, 1936, unsold)", where no sale, lot or known house shows an auction.
- Each holder needs its own words. In "lent to Weiss, 1935, and to Stein, 1938", both years are Weiss's.
- The seller in "Weiss sale, Graupe, 1936, unsold" isn't taken for a lender.
- The purchase has to come after the custody, so "Aldgate Bank, purchased 1940, on loan since 1935" is
  contradictory.

### Returns

When the next entry after a custody names that custody's owner again, it's a *return*, and the same
ownership goes on. It has one row, under the name as first given.

- **The words.** The entry has the name, with or without "returned to" before it, or says "returned to the
  owner" or just "returned". One that's hedged, or that gets the work by another verb, such as "bought
  back", is another owner's.
- **The name.** "Roth" and "H. Roth" are Hugo Roth. "Karl Roth", "Mrs. Hugo Roth" and "Hugo Roth, Jr." are
  other people, and a second "private collection" or "his son" is another owner.
- **Its date.** One that would have begun a second ownership says only that the owner had the work then.
  The year of a "returned" is also one of the custody's dates.
- **What follows it** reads as it would after the owner's first entry. So "until 1950" ends the one
  ownership, and later custodies go under the same row.
- **There's no return across a possible gap or a loss,** since a custody never keeps the work with an owner
  across one. In "Roth; lent to Weiss, 1930. Returned to Roth, 1946" and "Roth; stored with Schenker,
  looted; returned to Roth", Roth has two rows and a gap between them.

The curator has confirmed that, and these choices.

- There's no return after a sale or a gift in the custody's entry, even to nobody named, or in an entry that
  looks back on a loss, as "Roth, 1946, after its confiscation" does. A loss that's dated before the return
  hedges the return's date, as it would a custody's, unless it's a seizure's and they clash.
- A name may be filled out as well as shortened, so Hugo Roth is an earlier "Roth". "Dr." changes nothing,
  while "Galerie Roth", "the heirs of Roth" and "Hugo Roth, his son" are other owners. A surname alone also
  stands for "Mrs. Hugo Roth", "Hugo Roth, Jr." or "Roth & Co.", if that's whose the custody was.
- "The above", "him", "the lender" and "the Bank" of "Aldgate Bank" count after "returned to", and not
  without it. "Roth, returned 1935" is a return in 1935.
- A return changes no owner's standing. So a doubtful owner stays doubtful, and the lender in "Roth; lent by
  Six to Weiss; Six" stays unnamed, with Six as the next owner.
- A return after a hedged custody isn't hedged. It lengthens the dotted bar.
- A last owner's "since 1925" still reaches today after a return, unless that goes on to a later date or a
  sale.

Returns have these limits, which can give a false all-clear.

- One word after a comma is taken for a town, so "Roth, Karl" is Hugo Roth. Two people whose names are
  written alike are one, even if their life dates differ.
- "Returned" goes to the custody's owner even if that's a named taker, as in "seized by the Gestapo; stored
  with Schenker; returned 1946". The seizure has its note.

### Life dates

Life dates after a name never change the class of a year. They're a parenthesis that holds only a
plain range, or only years of birth and death ("b. 1902", "†1980", "born Berlin, 1902"). The range may
be open ("1902–", "?–1980"), and may have "née Weiss" beside it or a place at each end. One that comes straight after a place, a
comma or "n.d." is years of ownership.

For this, a name takes in what belongs to it after a comma: "Jr.", "Sr.", "Esq.", "4th Bt.", a degree
or an honor, a title, an occupation and "née Weiss". Each name of a couple counts, and so does another person's, as
in "sold to Roth", "widow of Roth" and "his wife, Anna". A range that's open, or under 35 years, gets
a note, since it may have been meant as ownership.

- A range in a parenthesis straight after the owner's name is life dates whatever shares that
  parenthesis, if the entry also gives the owner a purchase or a "by" year that's inside the range and
  later than its first year, as in "Adler (American, 1902–1980), by 1936". Another date, a loss or a doubt
  in that parenthesis still counts. After "Jr." and the like, it has to be the entry's first parenthesis
  and hold nothing that could be a dealer's name, or it begins a new entry.
- A degree or an honor is dotted capitals, up to four plain ones, or one of a few such as "Ph.D.". It
  has to come before any place. Letters that spell a state or a listed place are that place, apart
  from "M.D." and "M.A.".
- Life dates are read as ownership, which can give a false all-clear, after a title that isn't on the
  page's lists or an occupation with a capital ("Adler, Banker"). So are those of a second person who isn't
  plainly joined on ("Roth, Anna Roth", "Roth, Berlin and Anna Roth"), and, with no such year, a range that
  shares its parenthesis with other words ("Berlin, 1902–1980") or ends in a death ("1902–d. 1980").
  Dates in square brackets are never read as ownership.
- After "his son," or "private collection,", a range that follows an unlisted town is read as life
  dates.

### Which periods end an entry

Once an entry has named its owner, a period after "n.d.", a state's code in capitals or a run of
dotted letters ends the entry if a capital or someone else's parenthesis follows, and gets a note.
Initials and titles that lead into a name stay part of it, as in "Mrs. J.R. Ashby", "her son, A.G.
Ashby" and "from A.G. Ashby", and "ca. 1930" is a date. No rule can settle every case.

- A single letter before a name is an initial, so "Carol I. Max Adler" is one owner.
- After one name, dotted letters are middle initials ("George H.W. Bush") unless they're a company's
  form such as "S.A." or "N.V.". "A.G." is that only before two more names, so "Fischer A.G.
  Knoedler" is one owner. After two names they end the entry, even in "Mary Ann J.R. Ashby".
- Straight after a word such as "the", "from", "his widow," or "sale," they're initials. But
  "U.S.A." is always a place, and so are D.C., N.Y., N.Y.C., N.J., R.I. and U.K. after a comma.
- If a number or a word in lower case follows "CA.", "N.M." or "n.d.", the entry goes on.

After an abbreviation, a parenthesis stays in the entry if it holds only life dates, the owner's
dates, how the owner got or parted with the work, a stock number or a custody that opens with its own
words, as "(stored with Schenker)" does. Any other, such as a dealer or a
sale, begins a new entry, even behind one that stays, as in "D.C. (by 1938) (Knoedler)".

- A name may follow "from", or a verb and a word such as "to" or "at", up to the next date or
  semicolon. So "(sold to Knoedler, 1960)" and "(sold at Christie's)" stay, and draw no row of their
  own. "(acquired by Knoedler)", "(sold by Knoedler)" and "(Knoedler stock no. 4)" don't stay. In
  "(acquired from Roth, Knoedler)", Knoedler is taken for Roth's town.
- Words that the page doesn't expect there, as in "(until the war)", begin a new entry.
- After "Jr.", "Co.", "Mass." and the like, a parenthesis in lower case stays too, unless it says
  "dealer" or leads straight to a name. So "Roth & Co. (his sale, Drouot, 1950)" is one entry.
- A name with no parentheses doesn't begin an entry behind one that stays, so "D.C. (by 1938)
  Knoedler" needs a period or a semicolon.

"Anon.", "Priv.", "acq.", "prob." and "poss." are read as the words they stand for, and "Dr. med.",
"Dr. jur." and "Dr. phil." as titles. The period of "Anon." or "Priv." also ends the entry if another
owner follows, as in "Anon. Max Adler". The others lead into a name that follows them, so "Max
Adler, Dr. med. Knoedler" is one owner. An abbreviation that the page doesn't know ends the entry.

### Who counts as named

An owner is named when the entry gives a person's or a body's own name, or points to someone
definite, as "the artist" and "the present owner's father" do. Anything else is unnamed, such as
"Swiss dealer", "European collection" or "no information", and documents no year. A sale that names
no house counts only when it has a year of its own, and then documents just that year.

An own name is a word with a capital that isn't on the page's lists of common words, nationalities
and places. That has limits.

- A word that isn't listed passes for a name, so "Winterthur" and "Winterthur collection" are read
  as "Rothschild" and "Rothschild collection" are. "Winterthur dealer" and "Winterthur private
  collection" are still unnamed, and so are "sold in Winterthur" and "looted during World War II".
- Some real names are called unnamed: one typed in lower case, one that's only initials or a listed
  word ("E.R.R.", "Holland"), "Rothschild private collection", and one that follows a kind of owner
  and a comma ("Swiss dealer, Theodor Fischer"), where a place is expected.

An owner who's given only by a tie, such as "his son", "the family" or "heirs of the above", is named
only if the nearest earlier owner who isn't a dealer or a sale has a name, even a doubtful one. That
passes down a line of heirs until one has a name of their own, as "his son, Karl Weiss" does.

- A dealer is known by its parentheses, or by "dealer", "Gallery", "Galerie" or "Kunsthandel" in its
  name. So a widow who follows a bare "Knoedler" is taken to be Knoedler's, and is named.
- The page doesn't ask whom a tie fits. "His heirs" are unnamed after "whereabouts unknown" or a bare
  "by descent", and named after "the Gestapo".
- One word after a tie and a comma is taken for a town, so "his son, Karl" has no name of his own,
  while "his son Karl" and "his son, Dr. Weiss" do. Two unlisted words, as in "his son, Bad Homburg",
  pass for a name.

## What to check by eye

These faults are still open. Each can make a year look documented when it isn't, and unless its line says
otherwise, there's no note.

- **A loss or a handover is in words that the page doesn't know.** The work stays with Roth in "Roth, 1920,
  surrendered to the Gestapo; Adler, 1950". So too with "sadly lost", "taken away", "ceded to", "traded to",
  "gifted to", "his sale to Weiss" and an undated "sold during the war".
- **After a custody, only some words look back on a loss.** "Roth, 1925; stored with Schenker, 1944, having been
  lost; Aldgate Bank, 1950" is an all-clear. So too with "after its loss", while "previously stolen" gets only a
  note.
- **Words that matter are set aside.** That's so of a footnote such as "[1] Confiscated by the Gestapo in 1938",
  and of "[sold to Weiss]", "[thence by descent]", "[unconfirmed]" and "until [1938]".
- **An owner or a gap is skipped.** Adler is lost in "Roth, 1920, Frankfurt/M. Max Adler", in "Roth, 1920, Adler,
  Basel", and with only a line break after "Roth, 1920, Berlin". There's no gap for "Berlin […];", for "through
  various owners to Aldgate Bank", or for the seller in "Roth; Aldgate Bank, purchased from Adler".
- **Another year is taken for a purchase.** "Roth, 1920; Adler, died Auschwitz, 1942" keeps the work with Roth
  until 1942. So does a deportation, a citation such as "(Venturi 1942)", a first sighting such as "documented
  from 1942", or an unknown house's auction with no lot, as in "(Lempertz, 1942)". So does the next owner's
  purchase in "acquired there in 1942", "1942 to Aldgate Bank" and "purchased by the present owner in 1942".
- **A vague date or a doubtful owner is taken for a sure one.** That's so of "1946, if not earlier", "1946 at
  latest", "1946, or thereabouts" and "sometime during 1930–46". It's also so of "(not confirmed)", "(doubtful)",
  "Purportedly Roth" and "Either Roth, Berlin, or Adler, Basel".
- **A parting year is dropped.** Roth keeps the work until 1950 in "Roth, 1920–’38; Adler, 1950", and with "1920
  to 38", "sold 12.5.38" or the hedged "probably until 1938".
- **A holder becomes an owner.** "Private collection; loaned to the Kunsthaus, 1930–50" documents those years. So
  do "lent anonymously to", "on loan at", "in the care of", "Kunsthaus, lent by Roth", and a holder in
  quotation marks or after a colon.
- **An auction house keeps the work** in "Roth; Paris, Hôtel Drouot, 1932; Adler, 1950". So too with "(Lempertz,
  1932, lots 4–5)", "Sotheby Parke Bernet", "(Graupe, 1932, unsold)" and "(Graupe, 1932, not sold)".
- **Other words pass for an owner.** "Painted in 1908", "Unlocated, 1930–50", "Winterthur, 1930–50" and "exhibited
  at the Kunsthaus, 1930" each make one. So do a title, and a list of exhibitions or books, that's pasted along
  with the paragraph.
- **Life dates pass for an ownership,** as in "Adler, Banker (1902–1980)" and "Adler (Berlin, 1902–1980)".
  [Life dates](#life-dates) says when.
- **Two owners pass for one.** After a custody, "Roth, Karl" is Hugo Roth, "Hans-Georg Roth" is Hans Roth, and
  "Museum of Fine Arts, Houston" is the one in Boston. So are two people of one name whose life dates differ. A
  sale to the Kunstmuseum Basel leads straight to a next owner called "Kunstmuseum Bern".
- **A sale and a buying back go unseen.** "Roth, 1925; stored with Schenker, 1939, sold; Roth, 1946" is a direct
  transfer from Roth to Roth, and so is "Roth, bought back 1946". "Roth, by repurchase" is a return, and so is the
  second Roth of "Roth, sold at Graupe; lent to Weiss; Roth".
- **Years stay documented after a seizure,** with only its note, in "Roth, 1920–50, looted", in "Six; Roth, 1920,
  after its seizure, sold 1939" and in "seized by the Gestapo, 1933; stored with Schenker; returned 1946".
- **A return may be dated before its loan.** "Lent to Weiss, 1940; returned to Roth, 1935" is no contradiction.

Three faults aren't in the reading.

- **All dates** leaves out this year. In 2027, it ends the period of "Roth, 1920–35. Aldgate Bank, purchased 2027"
  at 1935, and so gives an all-clear.
- If one tab deletes a work that's open in another, **Undo** erases whatever has since been typed in the other.
- If the saved collection can't be read, the three examples take its place with no warning.

## What's proved

**Reading the paragraph is only tested,** apart from the first rule below. That means finding its owners,
dates, hedges, losses, custodies and returns, and telling whose each one is and where it falls in the story.
It also means telling whether an owner is named, whether two names are one owner's, and whether a semicolon
is a direct transfer. The proofs start from what was read, so a misreading can give a false all-clear.
[What to check by eye](#what-to-check-by-eye) lists some. Check the coloring on anything that matters.

The proofs stop at the values that the page draws, and don't rule out a crash.

- **"By 1931" is never a purchase in 1931.** A date with "by" in it or just ahead of it gives no year to a
  purchase or an auction, and "sold by 1931" alone sets no earliest year. If an owner has no date of
  purchase or auction, they may have got the work as early as the owner before could have parted with it.
  This is proved from the point where an entry has been cut into words and its life dates taken out. Other
  wordings, such as "at the latest" and "by the Basel fair of 1931", are only tested, and so is telling a
  date's "by" from that of an agent or a will.
- **A loss between two owners makes a gap.** A semicolon stays a direct transfer only if each loss, seizure,
  descent and handover that was placed between them leads to the next owner. Telling whether it leads
  there is only tested. The proof is about that semicolon, and the years after a loss can still be documented.
- **A custody is never ownership.** It changes neither its owner's name nor whether they count as named. Its
  dates set no earliest year for their purchase and no latest for their parting, and a hedged custody's
  dates are all hedged. One that's read as coming after a period or a loss goes to a new owner. That this
  owner is unnamed is only tested.
- **The date of a return is never a purchase.** It stays a parting if it was read as one, and otherwise says
  only that the owner had the work then. The owner keeps the name as first given, and an unnamed or
  doubtful owner never becomes a named one. An entry that's read as coming after a period or a loss is no
  return.
- **An owner who got the work after a loss has no direct transfer.** Once an entry is read as looking back
  on a loss, it's no return, and a semicolon before it is no direct transfer. Finding those words, and
  telling whether earlier ones explain a restitution, are only tested.
- **A year's finding has just the unhedged custodies that cover it.** Working out a custody's years, and
  naming its holder on the page, are only tested.
- **Saving or deleting one work leaves the others in the collection.** Keeping the collection in the
  browser, and sharing it between tabs, are only tested.

The other rules are about what could have happened. A *history* is a choice of exact years that fits the
dates, the order of the owners and the direct transfers. It ignores hedged dates, and the dates and
transfers of a doubtful owner. It also ignores the order of one owner's custodies and returns, so a return
that's dated before its loan is no contradiction.

A paragraph that contradicts itself has no history, so each year is judged by its *accounts*. An account is
like a history, but only has to agree with the dates about what came before that year, in it and after it.
Every history is an account, and every year that isn't contradictory has one.

- **Dates narrow each other only as the order and the transfers allow.** No history is ever ruled
  out. And if nothing is contradictory, each year that's left open for a transfer is its year in
  some history.
- **Every year of the period is classed,** once and in order, and the years that are listed as
  needing documents are just those that aren't documented.
  - In a documented year, a named owner had the work in every account. A whole year that some
    account spends in a gap, with an unnamed or doubtful owner, before the first owner or after the
    last, is never documented.
  - Every possible gap has a year that needs documents, though it may lie outside the period. So "Roth,
    1920, until 1945. Adler, 1950" is an all-clear for 1933–1945.
  - A year is contradictory if, and only if, it lies between two unhedged dates that the order and
    the transfers set against each other, or is one of them. A paragraph has such a year if, and only
    if, it has no history.
  - A year is uncertain only if a gap or an unnamed or doubtful owner leaves it open, or each named
    owner is without the work that year in some account.
- **Every year has its supporting words,** if there's any owner. They're just the dates that its class
  rests on, and the names and punctuation from the first owner involved to the last. With every other date
  and semicolon ignored, they still put a documented year with each owner who's shown, and still can't all
  be true of a contradictory one. The reason that's given for a class is true, but the choice among several
  true ones is only tested. All this takes for granted that no two owners share a date's words, and that
  each entry but the last ends in a semicolon or a period, which is only tested.
- **The spans show those same dates.** In any year that isn't contradictory, a certain span covers it
  just if the owner is named and has the work in every account, and a possible span just if they
  have it in some. A gap's bar and a transfer's mark cover every year in which it could fall.
  Disputed bars cover just the contradictory years, and come last in their row, to lie on top. The
  strip and the table give each year its own class.

In site/src, the main ones are stated in rules/histories.stet, promises.stet, sources.stet and
evidence.stet, in showing/spans.stet, and on `find_dates`, `read_owner`, `pass_to`, `read_custody`,
`add_custody`, `hold`, `add_return`, `resume` and `read_ownership` in reading/.

## What's only tested

- Splitting the paragraph, and finding its names, date phrases and ranges. That's done by examples,
  and by generated jumbles of words. Those check that nothing breaks, and that each year, semicolon
  and period is read, set aside or pointed out.
- "By 1931" from the text on. Each listed way of getting a work is tried with each listed wording of
  the date, and a "by" is put into jumbles, where it must set no earliest year for any transfer.
- That no year is documented after a loss or a handover to someone with no entry, and that no town or
  auction house keeps a work. Also that a date about another party or matter isn't the owner's, and that
  words such as "at least" count at a distance. These are tried on listed wordings, with invented words
  among them.
- That a restitution, a recovery or a look back on a loss gives the owners and dates that a period before
  its entry would, with a note, and that an owner's own loss keeps its gap. Listed wordings are tried in
  combination.
- That a purchase from the owner, or by the next one, reads as their sale does, and one that could be either's
  as an exhibition does. Listed wordings are tried in combination.
- That an auction in a parenthesis after the name reads as an exhibition does, and a range with no usable
  start as "until" does. Listed wordings are tried in combination.
- That each listed wording of a loss counts after each mark, in each kind of entry.
- That no year is documented after a seizure or a descent to unknown heirs, that a loss makes the same
  gap in square brackets, and that a choice of owners reads as "possibly" does. Also that an entry reads
  the same with an agent, a will, a giver's "his" or a range around the owner's own year as without.
  Listed wordings are tried in combination.
- That a custody gives the owners, dates, classes and notes that "exhibited" would, and a hedged one those of
  no words at all. Generated paragraphs check both, with a loss or a sale after it. Lenders, unsold lots
  and holders who buy are tried on listed wordings. That a paragraph with no custody is unaffected rests
  on the older tests.
- That the rest of a return, and what follows it, gives the owners, dates, classes and notes that it would
  in the first entry, on generated paragraphs. Names, "returned" and other verbs are tried on listed
  wordings. That a paragraph with no return is unaffected rests on the older tests.
- That a ligature, a soft hyphen or a broken word changes no owner, date, class, note, color or supporting
  word. One is put at every place where it could stand, in listed paragraphs and in jumbles.
- That every all-clear counts the notes below the paragraph, and that every row of the CSV has them all.
- Which owners are named, and which periods end an entry. Generated cases check that kinds of owner
  and unknown words document no year, that no state's code or run of letters loses an owner, and
  that each abbreviation above gives the dates and classes that its word does.
- That life dates after a name change no date and no class, that an heir documents years only if the
  line goes back to a name, and that only the present owner is taken to have the work this year. Also
  that an owner's own parentheses make no owner or gap, and that a dealer's is never lost. Generated
  cases check each of these, on the kinds of wording that are described above.
- The sentences that explain a year, the cutting of its words into a quotation, and the grouping of
  years that have the same finding.
- That zooming hides no bar that's in view, a custody's included, and shows or counts every owner.
- Where the page draws each span, all else that it draws and exports, dragging by mouse and by touch,
  and saving, in two tabs too.

The printed layout was only looked at. It has the table's current page, while the report and the CSV
have the whole period.

## The code

In site/src, rules/ narrows the dates and classes the years, reading/ turns text into entries, and
showing/ works out words and geometry. None of those has vars or views. The state is in works.stet,
period.stet, desk.stet and spotlight.stet, and views/ draws it.

It uses Stet's look, data table, range slider, dialog, toasts and icons. Three parts were left.
extra/code_view's field colors programming languages, and this one needs the reader's own colors.
extra/panes isn't needed for two columns that stack on a phone. And widgets/tooltips would cover the
bars, so the year under the pointer is explained in a line below the chart.
