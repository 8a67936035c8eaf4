# Provenance Paragraph Reader

This web page is for a curator who has to know who owned a painting in certain years, such as 1933–1945. You paste the
painting's provenance, which is the paragraph that lists its past owners. The page draws it as a timeline, and lists the
years that still need documents. It has no server, so what you paste stays in your browser.

## Checking a painting

The page is written in Stet, whose pages are experimental, and it has been tried only in Chromium. To start it, run this
in the project's folder, with Node 22.15 or later, and open the address that it prints.

    stet run --watch

The page opens with three invented examples. Click **New work**, and paste this paragraph.

> Hugo Roth, Berlin, by 1931, until at least 1935. (Galerie Fischer, Lucerne, by 1940); Max Adler, Basel, 1942,
> until 1950.

For the years 1933–1945, the page answers:

> **4 of 13 years still need documents**
>
> 1936–1939, uncertain. Possible gap between Hugo Roth and Galerie Fischer. Find who had it after Hugo Roth, and
> how Galerie Fischer came by it.

That's because the period after "1935" marks a possible gap, and "by 1940" doesn't say when the gallery got the work.
The timeline shows the gallery as a dealer who "acquired between 1935 and 1940, left in 1942".

- The words are colored to show how they were read. Anything that was passed over or needs a look gets a *note* below
  them, and this paragraph has none.
- Drag across the timeline to choose other years, or type them. Escape cancels a drag.
- **Zoom** fits the chart to those years. One line then stands for the owners who lie wholly before the years in view,
  and one for those after.
- Point at any year to light up the words behind its class.
- You can copy the report, download the years as CSV, or print the page. The printout has the table's current page,
  while the report and the CSV have every year.

An *all-clear* is the answer that all the chosen years are documented. Before you rely on one, see
[What to check by eye](#what-to-check-by-eye).

## What's proved, and what's only tested

The page classes each year as documented, uncertain or contradictory, and its reasoning from the dates to those classes
is proved. **Reading the paragraph is only tested,** apart from the first rule below. The proofs start from what was
read, so a misreading can give a false all-clear. They stop at the values that the page draws, and don't rule out a
crash.

### What's proved

- **"By 1931" is never a purchase in 1931.** A date with "by" in it or just ahead of it gives no year to a purchase or
  an auction, and "sold by 1931" alone sets no earliest year. An owner with no date of purchase or auction may have got
  the work as early as the owner before could have parted with it. The proof starts once an entry has been cut into
  words and its life dates taken out. Other wordings, such as "at the latest" and "by the Basel fair of 1931", are only
  tested, and so is telling a date's "by" from that of an agent or a will.
- **A loss makes a gap.** A semicolon stays a direct transfer only if each loss, seizure, descent and handover that was
  placed between its two owners leads to the second. It never does before an entry that's read as looking back on a
  loss, and such an entry is no return. The years after a loss can still be documented.
- **A loan or other custody is never ownership.** It changes neither its owner's name nor whether they count as named.
  Its dates set no earliest year for their purchase and no latest for their parting, and a hedged custody's are all
  hedged. One that's read as coming after a period or a loss goes to a new owner, though that this owner is unnamed is
  only tested. A year's finding has just the unhedged custodies that cover it.
- **The date of a work's return is never a purchase.** It stays a parting if it was read as one, and otherwise says only
  that the owner had the work then. The owner keeps the name as first given, and an unnamed or doubtful owner never
  becomes a named one. An entry that's read as coming after a period or a loss is no return.
- **Saving or deleting one work leaves the others in the collection.**

The other proofs are about what could have happened. A *history* is a choice of exact years that fits the dates, the
order of the owners and the direct transfers. It ignores hedged dates such as "probably 1931", the dates and transfers
of a doubtful owner, and the order of one owner's custodies and returns. A paragraph that contradicts itself has no
history, so each year is judged by its *accounts*, which only have to agree with the dates about what came before that
year, in it and after it. Every history is an account, and every year that isn't contradictory has one.

- **Dates narrow each other only as the order and the transfers allow.** No history is ever ruled out. And if nothing is
  contradictory, each year that's left open for a transfer is its year in some history.
- **Every chosen year is classed,** once and in order, and just those that aren't documented are listed as needing
  documents.
  - In a documented year, a named owner had the work in every account. A whole year that some account spends in a gap,
    with an unnamed or doubtful owner, before the first owner or after the last, is never documented.
  - Every possible gap has a year that needs documents, though it may lie outside the chosen ones. So "Roth, 1920, until
    1945. Adler, 1950" is an all-clear for 1933–1945.
  - A year is contradictory just if it lies between two unhedged dates that the order and the transfers set against each
    other, or is one of them. A paragraph has such a year just if it has no history.
  - A year is uncertain only if a gap or an unnamed or doubtful owner leaves it open, or each named owner is without the
    work that year in some account.
- **Every year has its supporting words,** if there's any owner. They're just the dates that its class rests on, and the
  names and punctuation from the first owner involved to the last. With every other date and semicolon ignored, they
  still put a documented year with each owner who's shown, and still can't all be true of a contradictory one. The
  reason that's given for a class is true. This takes for granted that no two owners share a date's words, and that each
  entry but the last ends in a semicolon or a period, which is only tested.
- **The timeline shows those same dates.** In any year that isn't contradictory, a certain span covers it just if the
  owner is named and has the work in every account, and a possible span just if they have it in some. A gap's bar and a
  transfer's mark cover every year in which it could fall. Disputed bars cover just the contradictory years, and lie on
  top. The strip and the table give each year its own class.

### What's only tested

- **Finding what the paragraph says.** That means splitting it, finding its owners, dates, hedges, losses, custodies and
  returns, and telling whose each one is and where it falls in the story. It also means telling whether an owner is
  named, whether two names are one owner's, whether a semicolon is a direct transfer, whether a loss leads to the next
  owner or explains a restitution, and which years a custody covers. The [rules of reading](#the-rules-of-reading) are
  tried on examples, listed wordings and generated paragraphs.
- **That wordings which mean the same read the same.** For example, a custody is compared with "exhibited", a look back
  on a loss with a period, and a return with the owner's first entry. A ligature, a soft hyphen or a broken word is put
  at every place where it could stand.
- **That nothing is dropped unseen.** In generated jumbles of words, nothing breaks, each year, semicolon and period is
  read, set aside or pointed out, and a "by" sets no earliest year for any transfer.
- **The explanations.** These are the choice among several true reasons, the sentence for each year and the holder that
  it names, the cutting of its words into a quotation, and the grouping of years that have the same finding.
- **The page itself.** Tests check where it draws each span, all else that it draws and exports, the count of notes on
  every all-clear, and dragging by mouse and by touch. They also check that zooming hides no bar that's in view and
  shows or counts every owner, and that the browser keeps the collection, in two tabs too. The printed layout was only
  looked at.

## What to check by eye

These faults are still open. Each can make a year look documented when it isn't, and unless its line says otherwise,
there's no note.

- **A loss or a handover is in words that the page doesn't know.** The work stays with Roth in "Roth, 1920, surrendered
  to the Gestapo; Adler, 1950". So too with "sadly lost", "taken away", "ceded to", "traded to", "gifted to", "his sale
  to Weiss" and an undated "sold during the war".
- **After a custody, only some words look back on a loss.** "Roth, 1925; stored with Schenker, 1944, having been lost;
  Aldgate Bank, 1950" is an all-clear. So too with "after its loss", while "previously stolen" gets only a note.
- **Words that matter are set aside.** That's so of a footnote such as "[1] Confiscated by the Gestapo in 1938", and of
  "[sold to Weiss]", "[thence by descent]", "[unconfirmed]" and "until [1938]".
- **An owner or a gap is skipped.** Adler is lost in "Roth, 1920, Frankfurt/M. Max Adler", in "Roth, 1920, Adler,
  Basel", and with only a line break after "Roth, 1920, Berlin". There's no gap for "Berlin […];", for "through various
  owners to Aldgate Bank", or for the seller in "Roth; Aldgate Bank, purchased from Adler".
- **Another year is taken for a purchase.** "Roth, 1920; Adler, died Auschwitz, 1942" keeps the work with Roth until
  then. So does a deportation, a citation such as "(Venturi 1942)", a first sighting such as "documented from 1942", or
  an unknown house's auction with no lot, as in "(Lempertz, 1942)". So does the next owner's purchase in "acquired there
  in 1942", "1942 to Aldgate Bank" and "purchased by the present owner in 1942".
- **A vague date or a doubtful owner is taken for a sure one.** That's so of "1946, if not earlier", "1946 at latest",
  "1946, or thereabouts" and "sometime during 1930–46". It's also so of "(not confirmed)", "(doubtful)", "Purportedly
  Roth" and "Either Roth, Berlin, or Adler, Basel".
- **A parting year is dropped.** Roth keeps the work until 1950 in "Roth, 1920–’38; Adler, 1950", and with "1920 to 38",
  "sold 12.5.38" or the hedged "probably until 1938".
- **A holder becomes an owner.** "Private collection; loaned to the Kunsthaus, 1930–50" documents those years. So do
  "lent anonymously to", "on loan at", "in the care of", "Kunsthaus, lent by Roth", and a holder in quotation marks or
  after a colon.
- **An auction house keeps the work** in "Roth; Paris, Hôtel Drouot, 1932; Adler, 1950". So too with "(Lempertz, 1932,
  lots 4–5)", "Sotheby Parke Bernet", "(Graupe, 1932, unsold)" and "(Graupe, 1932, not sold)".
- **Other words pass for an owner.** "Painted in 1908", "Unlocated, 1930–50", "Winterthur, 1930–50" and "exhibited at
  the Kunsthaus, 1930" each make one. So do a title, and a list of exhibitions or books, that's pasted along with the
  paragraph.
- **Life dates pass for an ownership,** as in "Adler, Banker (1902–1980)" and "Adler (Berlin, 1902–1980)".
  [Life dates](#life-dates) says when.
- **Two owners pass for one.** After a custody, "Roth, Karl" is Hugo Roth, "Hans-Georg Roth" is Hans Roth, and "Museum
  of Fine Arts, Houston" is the one in Boston. So are two people of one name whose life dates differ. A sale to the
  Kunstmuseum Basel leads straight to a next owner called "Kunstmuseum Bern".
- **A sale and a buying back go unseen.** "Roth, 1925; stored with Schenker, 1939, sold; Roth, 1946" is a direct
  transfer from Roth to Roth, and so is "Roth, bought back 1946". "Roth, by repurchase" is a return, and so is the
  second Roth of "Roth, sold at Graupe; lent to Weiss; Roth".
- **Years stay documented after a seizure,** though with notes, in "Roth, 1920–50, looted", in "Six; Roth, 1920, after
  its seizure, sold 1939" and in "seized by the Gestapo, 1933; stored with Schenker; returned 1946".
- **A return may be dated before its loan.** "Lent to Weiss, 1940; returned to Roth, 1935" is no contradiction.

Three faults aren't in the reading.

- **All dates** leaves out this year. In 2027, it ends the period of "Roth, 1920–35. Aldgate Bank, purchased 2027" at
  1935, and so gives an all-clear.
- If one tab deletes a work that's open in another, **Undo** erases whatever has since been typed in the other.
- If the saved collection can't be read, the three examples take its place with no warning.

## The rules of reading

The page reads English and reasons in whole years, so it misses two months that are out of order within one year.

### What must always hold

- "By 1931" is never a purchase in 1931.
- A semicolon is never a direct transfer from an owner who is said to have lost the work, unless it leads to the taker
  who is named.
- When an entry is the first to [look back on a loss](#looking-back-on-a-loss), its owner never gets the work by a
  direct transfer.
- No all-clear is shown or exported without saying that the work has notes, if it has any.
- Holding a work is never owning it. A holder's name documents no year, and a custody's date is never a purchase or a
  parting.
- A custody never keeps the work with an owner across a possible gap or a loss.
- The date of a [return](#returns) is never a purchase.
- Ligatures and soft hyphens change no owner, date, class or note.

### Classes and notes

Each year gets one class.

- It's **contradictory** if it lies between two dates that can't both be true, or is one of them.
- It's **documented** if the words put the work with a named owner at some time in that year. The page hasn't seen the
  documents, and doesn't judge whether a transfer was lawful, though it points out words such as "confiscated".
- Any other year is **uncertain**. So are the years around a direct transfer with no date, since either owner could have
  had the work.

The years at the two ends of a gap are documented, with a caution. But a gap, or an unnamed owner, with no whole year
inside it makes the years that it touches uncertain, or it would pass unseen.

A note changes no class. An all-clear counts them, as "All 13 years are documented, with 2 notes to check" in the
heading and the report, and as "documented, 2 notes" in the collection's list. The CSV's last column has all the work's
notes on every row.

### Punctuation

A semicolon is a direct transfer, a period is a possible gap, and a name in parentheses is a dealer. The words from one
such mark to the next are an *entry*.

- An ellipsis is a possible gap, in brackets or parentheses too. A dash between two semicolons stands for an unnamed
  owner. A line break isn't punctuation.
- Any other semicolon or period in parentheses ends no entry, unless it's a period that closes them before a capital or
  another parenthesis. It gets a note if another owner may follow it, and is otherwise set aside.
- Words in square brackets are set aside, apart from those that the rules below name. So is a lot or a price that looks
  like a year, and all the text from a footnote on, which begins with "[1]" or "Notes:" after a blank line.
- A word that's broken between lower-case letters by a hyphen at a line's end is read whole. Such a hyphen is kept only
  in relatives such as "son-in-law", "great-aunt" and "half-brother". The paragraph and its quotations stay as pasted,
  and names are shown as if typed.

### Abbreviations

A period between a word and a comma, a colon or a semicolon is an abbreviation's, and not a gap. Otherwise an
abbreviation that the page doesn't know ends the entry.

"Anon.", "Priv.", "acq.", "prob." and "poss." are read as the words they stand for, and "Dr. med.", "Dr. jur." and "Dr.
phil." as titles. The period of "Anon." or "Priv." also ends the entry if another owner follows, as in "Anon. Max
Adler". The others lead into a name that follows them, so "Max Adler, Dr. med. Knoedler" is one owner.

Once an entry has named its owner, a period after "n.d.", a state's code in capitals or a run of dotted letters ends the
entry if a capital or someone else's parenthesis follows, and gets a note. If a number or a word in lower case follows,
the entry goes on, and "ca. 1930" is a date. Initials and titles that lead into a name stay part of it, as in "Mrs. J.R.
Ashby".

- A single letter before a name is an initial, so "Carol I. Max Adler" is one owner.
- After one name, dotted letters are middle initials ("George H.W. Bush") unless they're a company's form such as "S.A."
  or "N.V.". "A.G." is that only before two more names, so "Fischer A.G. Knoedler" is one owner. After two names they
  end the entry, even in "Mary Ann J.R. Ashby".
- Straight after a word such as "the", "from", "her son," or "sale," they're initials. But "U.S.A." is always a place,
  and so are D.C., N.Y., N.Y.C., N.J., R.I. and U.K. after a comma.

After an abbreviation, a parenthesis stays in the entry if it holds only life dates, the owner's dates, how the owner
got or parted with the work, a stock number or a custody that opens with its own words, as "(stored with Schenker)"
does. Any other, such as a dealer, a sale or "(until the war)", begins a new entry, even behind one that stays, as in
"D.C. (by 1938) (Knoedler)". A name with no parentheses doesn't, so "D.C. (by 1938) Knoedler" needs a period or a
semicolon.

- In such a parenthesis, a name may follow "from", or a verb and a word such as "to" or "at", up to the next date or
  semicolon. So "(sold to Knoedler, 1960)" and "(sold at Christie's)" stay, and draw no row of their own. "(acquired by
  Knoedler)", "(sold by Knoedler)" and "(Knoedler stock no. 4)" don't stay. In "(acquired from Roth, Knoedler)",
  Knoedler is taken for Roth's town.
- After "Jr.", "Co.", "Mass." and the like, a parenthesis in lower case stays too, unless it says "dealer" or leads
  straight to a name. So "Roth & Co. (his sale, Drouot, 1950)" is one entry.

### Who counts as named

An owner is named when the entry gives a person's or a body's own name, or points to someone definite, as "the artist"
and "the present owner's father" do. Anyone else is unnamed, such as "private collection", "Swiss dealer" or
"whereabouts unknown", and documents no year. A sale that names no house counts only when it has a year of its own, and
then documents just that year.

An own name is a word with a capital that isn't on the page's lists of common words, nationalities and places.

- So "Winterthur collection" is read as "Rothschild collection" is. "Winterthur dealer" and "Winterthur private
  collection" are still unnamed, and so are "sold in Winterthur" and "looted during World War II".
- Some real names are called unnamed: one typed in lower case, one that's only initials or a listed word ("E.R.R.",
  "Holland"), "Rothschild private collection", and one that follows a kind of owner and a comma ("Swiss dealer, Theodor
  Fischer"), where a place is expected.
- An entry that opens with "his", "her" or "their" before a gift or a bequest to someone reads as it does without that
  word.

An owner who's given only by a *tie*, such as "his son", "the family" or "heirs of the above", is named only if the
nearest earlier owner who isn't a dealer or a sale has a name, even a doubtful one. Holders are passed over too. That
passes down a line of heirs until one has a name of their own, as "his son, Karl Weiss" does.

- A dealer is known by its parentheses, or by "dealer", "Gallery", "Galerie" or "Kunsthandel" in its name. So a widow
  who follows a bare "Knoedler" is taken to be Knoedler's, and is named.
- The page doesn't ask whom a tie fits. "His heirs" are unnamed after "whereabouts unknown" or a bare "by descent", and
  named after "the Gestapo".
- One word after a tie and a comma is taken for a town, so "his son, Karl" has no name of his own, while "his son Karl"
  and "his son, Dr. Weiss" do. Two unlisted words, as in "his son, Bad Homburg", pass for a name.

### Dates and doubts

| The words | What they're taken to say |
|-|-|
| `1931`, `purchased 1931`, `from 1931` | The owner got it in 1931 |
| `by 1931` | The owner had it in 1931, and got it then or at any time before |
| `until 1950`, or `sold 1950` after the name | It left in 1950 |
| `?–1950`, `(–1950)`, `unknown–1950`, `[1935]–1950` | It left in 1950, and the start is unknown |
| `until at least 1950` | The owner had it in 1950, and it left then or at any time after |
| `in 1938`, `exhibited 1938` | The owner had it in 1938 |
| `before 1931`, `after 1931` | 1930 or earlier, 1932 or later. With a month, 1931 is included |
| `c. 1931`, `1931/32`, `late 1930s` | Some year in 1926–1936, 1931–1932, 1936–1939 |
| `(sale, Paris, 1938)`, `sold, Lempertz, 1938`, `Lempertz, 1938, lot 4`, `Christie's, 1938` | It came and went in 1938 |
| `possibly`, `probably`, `?`, `(unconfirmed)`, `1930 or after 1935` | That date or owner is *hedged*, so it narrows nothing and documents nothing |

- Words such as "at least", "before" and "at the latest" count even at a distance, as in "until at least his emigration
  in 1935". They count in brackets or parentheses too, and so does "[possibly]". An "about" or "around" that's at a
  distance is a hedge.
- An "or" within the owner's name, or straight after it, makes the owner doubtful, as "possibly" does. One that comes
  later, as in "Adler, Basel or Zurich", doesn't.
- A dash before a year ends a range if it follows a comma, an opening parenthesis, or a start that's unknown or in
  square brackets. So does one that touches its year, even in "Berlin–1946", which may have been meant as a purchase.
  "Berlin – 1946" is still a purchase.
- The last owner has the work today only if the words say so. "The present owner" and "collection of the present owner"
  do, and "the father of the present owner" doesn't, nor any other relative or the family. "To the present" or a final
  "since 1925" says so of anyone, but not "missing since 1925" or "since 1925, sold".
- Other words can still fix the purchase of an owner who has only "by 1931". In "Roth, until 1931; Adler, by 1931",
  Roth's date and the semicolon put it in 1931. So would "Roth, by 1931", which says that Roth had the work in that
  year.
- A "by" before words that the page doesn't know is taken for a date's, which claims the least. But after a verb, an
  unknown word with a capital is taken for a person, so the year is exact in "purchased by Lammas 1931" and "sold by
  Lammas 1931 to Adler". Months, feasts such as Whitsun and events such as "the Anschluss" are known.
- After a verb of getting, a "by" isn't the date's when it brings in a name, an agent, the present owner, a will, or a
  private treaty or sale, and a comma or "in" follows. So "purchased for him by Agnew's, 1936" is exact, and so is
  "acquired in Paris by Lammas, 1931". None of these makes a gap. But "Roth, 1920, purchased in Paris by Karl Weiss,
  1936" gives Roth two purchases, so it's contradictory, with a note.

### Whose date it is

- A date isn't used, and gets a note, if it's said of another party, as in "from Weiss, who bought it in 1925", or if
  its phrase opens with a lower-case word that isn't about having the work, as in "director from 1925". A comma starts
  afresh, so "Adler, ambassador, 1925–50" is ownership. The end of a loan is a year in which the owner still had the
  work.
- After a name, a purchase, a gift or a bequest dates the owner's parting if it's from them or their estate, as in "from
  whom it was purchased in 1950". So it does if the next owner is named as the one who got the work, as in "Adler,
  purchased in 1946 by Aldgate Bank; Aldgate Bank".
- A purchase that could be either owner's says only that this one had the work then. That's so of "where acquired" with
  no seller, "bought from him" and "purchased at his sale". "Purchased from his estate" is a parting if it has the
  entry's last date and another entry follows, and is otherwise either's. So it can give a false contradiction when the
  estate is the earlier owner's. After a dealer, a body or a tie such as "his widow", it's their own purchase.
- An auction in a parenthesis after the name, as in "Adler (Christie's, 1938, lot 4)", also says only that the owner had
  the work then. It's known by a lot, or by a house such as Christie's or Drouot. A word of buying since the last date
  makes it a purchase, as in "sold to Adler (Christie's, 1946)", and "sale" or "auction" before the date makes it a
  parting. A dealer's lot is the dealer's own sale, unless its parenthesis opens with such a house.

### Life dates

Life dates after a name never change the class of a year. They're a parenthesis that holds only a plain range
("1870–1942"), or only years of birth and death ("b. 1902", "†1980", "born Berlin, 1902"). The range may be open
("1902–", "?–1980"), and may have "née Weiss" beside it or a place at each end. A range that's open, or under 35 years,
gets a note, since it may have been meant as ownership. Dates in square brackets are never ownership.

For this, a name takes in what belongs to it after a comma: "Jr.", "Sr.", "Esq.", "4th Bt.", a degree or an honor, a
title, an occupation and "née Weiss". Each name of a couple counts, and so does another person's, as in "sold to Roth",
"widow of Roth" and "his wife, Anna".

- A degree or an honor is dotted capitals, up to four plain ones, or one of a few such as "Ph.D.". It has to come before
  any place. Letters that spell a state or a listed place are that place, apart from "M.D." and "M.A.".
- A range is years of ownership straight after a place, a comma or "n.d.". So it is after a title that isn't on the
  page's lists, an occupation with a capital, or a second person who isn't plainly joined on ("Roth, Anna Roth", "Roth,
  Berlin and Anna Roth"). But after "his son," or "private collection,", one that follows an unlisted town is life
  dates.
- A range that shares its parenthesis with other words, or ends in a death ("1902–d. 1980"), is ownership too, with one
  exception. It's life dates if it's straight after the owner's name, and the entry gives the owner a purchase or a "by"
  year that's inside the range and later than its first year, as in "Adler (American, 1902–1980), by 1936". Another
  date, a loss or a doubt in that parenthesis still counts. After "Jr." and the like, it has to be the entry's first
  parenthesis and hold nothing that could be a dealer's name, or it begins a new entry.
- After a holder or a lender, a range of 35 years or more in parentheses is life dates, with a note if the custody has
  no other date. A shorter one is the custody's.

### Losses and handovers

An entry may go on to say that the work was lost, or went to someone who isn't the next owner, as in "Roth, 1920, sold
to Weiss; Adler, 1950". Its semicolon is then a possible gap, with a note. Of the dates after those words, only a
handover's or a seizure's own is used.

- **A handover** leads to the next owner if the two share a surname. A name is also a handover's straight after
  "purchased by", after "from whom purchased", or with only a date after the verb, as in "purchased in 1936 by Weiss". A
  bare "by descent" or "to his son" makes no gap.
- **A descent.** After a name, "thence by descent" with no heir makes the gap, unless the next owner shares the surname
  or is given by a tie. So do "then by descent", "thence by inheritance" and "thence by descent in the family". An
  earlier "since" then doesn't reach today.
- **A loss.** "Lost", "missing", "whereabouts unknown" and the like count at the start of a phrase, which a dash or a
  colon also begins, or when they're said of "it", "the painting" or "the work". Words such as "subsequent", "believed"
  and "declared" may come first. "Never recovered", "never returned" and "never restituted" are losses, with "not" too,
  even if they're meant of a person. "Never lost" and "who lost his fortune" aren't.
- **A seizure.** "Looted", "confiscated", "theft" and the like count wherever they stand after the name, unless they
  name a taker who is the next owner. The seizure's own year ends the ownership, and one whose year isn't used cuts no
  stated years short. They make no gap after the entry if the owner is the taker, or in "never confiscated", "previously
  stolen" and "bought at a sale of confiscated art". A forced sale gets a note, and is otherwise read as a sale.
- **Paperwork** isn't the work, so "photograph missing" and "certificate never returned" are no loss. After the word of
  loss, only an invoice or a receipt is known. Before a word of seizure, only "invoice", "receipt", "papers", "records"
  and "frame" are.
- **In square brackets,** words of loss or seizure count too, as in "[confiscated 1938]", though their dates stay set
  aside.
- **Before a name,** they make a gap of the semicolon before them, as in "Roth; looted and sold to Adler", unless they
  bring in that owner as the taker, as in "Roth; looted by Adler".

### Looking back on a loss

Some words show that the work had been lost before this owner got it. The semicolon before the entry is then a possible
gap, with a note.

- **A restitution, a repatriation or a recovery** does so when the owner gets the work by it. The words may come before
  the name, or after it as in "by restitution" and "to whom restituted". They may also be in the entry before, if they
  name this owner or say "from whom".
  - Any other restitution gets a note, and so does a recovery in the midst of an ownership. That includes one after a
    custody in the entry, and "Roth, 1950, restituted", where the work may have come or gone. After heirs or a relative
    with just one date, it's taken to have come.
  - None of that applies once earlier words, anywhere in the paragraph, have told of a loss, a seizure or a recovery.
    The page doesn't ask whether it's the same loss. An earlier restitution or forced sale doesn't count, so a second
    restitution makes a second gap.
- **"After its confiscation",** "following the theft", "having been lost", "previously stolen" and "previous whereabouts
  unknown" do so whatever came earlier, and make no gap after the entry.
  - The next date is the loss's and isn't used, unless a verb or a word such as "by" makes it the owner's. Only an
    entry's first such words count, and "which had been confiscated" aren't among them. A name after them needs its "to"
    or "by", so "after its seizure, Adler" is an unnamed owner, with a note.
  - They tell of the owner's own loss if they follow a parting, a sighting, "and" or "until", if the loss is dated after
    the owner's first date, or if they run on into another event, as in "after its seizure sold to Weiss". A comma
    before that event makes them a look back, except in the first entry. "Roth, restituted after its seizure" has a gap
    on both sides.

### Custody

A *holder* has the work for its owner, in one of four kinds of *custody*.

| Kind | The words |
|-|-|
| Loan | `lent to`, `on loan to` |
| Deposit | `deposited`, `on deposit` or `stored`, with `at` or `with` |
| Consignment | `consigned to`, `on consignment with` |
| Unsold | An auction that says `unsold`, `bought in` or `withdrawn` |

- **The words.** A custody may be its own entry, or follow the owner's name within theirs, where it ends with its
  parenthesis. Dates and a lender may come between the words, as in "lent in 1935 by Roth to the Kunsthaus". "[unsold]"
  and "[on loan]" count in their brackets. Other wordings, such as "on long-term loan to" and "deposited in", aren't
  custody.
- **The holder.** Each needs its own words, so in "lent to Weiss, 1935, and to Stein, 1938", both years are Weiss's. A
  name followed by "on loan", "on deposit" or "on consignment", with no other holder, is itself the holder. That gets a
  note in "Roth, 1920, on loan 1935–40" and "his son, on loan". In "Roth, purchased 1920, on loan 1935", Roth is the
  owner, and there's no custody.
- **Auctions.** One that went through is no custody, even in "consigned to Christie's, 1936", while "on consignment with
  Christie's" with no sale or lot is one. It takes a sale, a lot or a known house to show an auction. "Bought in 1936"
  is unsold only in an auction's own entry, with no buyer or seller after it.
- **Whose it is.** It belongs to the owner in whose entry it stands, or else to the owner before it. It belongs to a
  new, unnamed owner if it comes first, or after a possible gap, a loss or a handover, as in "Roth, sold to Weiss; lent
  to" and "stored with Schenker, 1944, after its confiscation". So does one with unhedged dates after a completed
  auction, since no auction house keeps a work, and one from another lender, which gets a note.
- **The lender** follows "from" or "by". "The above", "Roth" and "H. Roth" are Hugo Roth, while "Karl Roth", "his widow"
  and "the heirs of Roth" are someone else. The seller in "Weiss sale, Graupe, 1936, unsold" isn't taken for a lender.
- **Its dates** each say that its owner had the work then, as "exhibited 1938" does. The date of a withdrawal, of a move
  to another town or of a "returned" to the owner is one of them. But within the owner's entry, the last date of "lent
  to Weiss, 1935–40, until 1950" is the owner's. A hedged custody casts no doubt on its owner or on the transfer.
- **A loss, a seizure or a sale** in a custody's entry counts as it would in the owner's. A custody's or a return's date
  that's later than a loss in its entry is hedged, as the 1945 of "1939–45, lost 1941" is. If a seizure's year ends the
  ownership, the two clash instead. A loss with no year cuts none short.
- **The mark after an owner's last custody** joins that owner to the next, unless a [return](#returns) follows.
- **A holder who goes on to get the work,** as in "on loan 1935–40, purchased 1940", is the next owner. That may also be
  by a gift or a bequest with no other recipient, or by a sale to them. Within the owner's entry it takes a "who" or a
  "which", as in "lent to Weiss, who bought it in 1940". It has to come after the custody, so "Aldgate Bank, purchased
  1940, on loan since 1935" is contradictory.
- **The timeline** lists a custody under its owner, with a thin bar from its first stated year to its last. For that,
  "c. 1935" states 1935, "before 1935" states 1934, and a final "since 1935" reaches today. A hedged custody's bar is
  dotted, or just the part for its hedged dates, and an undated one has no bar.
- **The findings** name the holder and the kind in each year that an unhedged bar covers. If that year is uncertain, the
  advice is to ask the holder whose the work was. The CSV lists the year's holders under "Held by".

### Returns

When the next entry after a custody names that custody's owner again, it's a *return*, and the same ownership goes on.
It has one row, under the name as first given.

- **The words.** The entry has the name, with or without "returned to" before it, or says just "returned", or "Roth,
  returned 1935". "The owner", "the above", "him", "the lender" and "the Bank" of "Aldgate Bank" count after "returned
  to", and not without it. "Returned" goes to the custody's owner even if that's a named taker.
- **The name** may be shortened or filled out, so "Roth", "H. Roth" and "Dr. Roth" are Hugo Roth, whichever comes first.
  One word after a comma is taken for a town. "Karl Roth", "Mrs. Hugo Roth", "Hugo Roth, Jr.", "Hugo Roth, his son",
  "Galerie Roth" and "the heirs of Roth" are other owners, and so is a second "private collection" or "his son". A
  surname alone also stands for "Mrs. Hugo Roth", "Hugo Roth, Jr." or "Roth & Co.", if that's whose the custody was.
- **It's no return** if the entry is hedged, gets the work by another verb such as "bought back" or "reclaimed", or
  [looks back on a loss](#looking-back-on-a-loss). Nor is it after a sale or a gift in the custody's entry, even to
  nobody named. After a possible gap or a loss, as in "Roth; lent to Weiss, 1930. Returned to Roth, 1946" and "Roth;
  stored with Schenker, looted; returned to Roth", Roth has two rows and a gap between them.
- **Its date.** One that would have begun a second ownership says only that the owner had the work then. It isn't hedged
  for following a hedged custody, whose dotted bar it lengthens.
- **What follows it** reads as it would after the owner's first entry. So "until 1950" ends the one ownership, and later
  custodies go under the same row. A last owner's "since 1925" still reaches today, unless the return goes on to a later
  date or a sale.
- **It changes no owner's standing.** A doubtful owner stays doubtful, and the lender in "Roth; lent by Six to Weiss;
  Six" stays unnamed, with Six as the next owner.

## The code

    stet prove          # proves the claims
    stet test           # runs the tests, some of them in Chromium
    stet release        # writes the site to site/dist

In site/src, reading/ turns text into entries, rules/ narrows the dates and classes the years, and showing/ works out
words and geometry. None of those has vars or views. The state is in works.stet, period.stet, desk.stet and
spotlight.stet, and views/ draws it.

Begin the reader at reading/paragraph.stet, which runs its four stages. Each folder imports only those above it in this
table, and no files import each other in a circle. tokens/rewording.stet lists, in order, where a token is dropped,
overwritten or invented.

| Folder in reading/ | Its job |
|-|-|
| tokens/ | **Stage 1** cuts the text into words, numbers and marks |
| dates/ | Finds date phrases |
| words/ | Lists verbs, titles, places, paperwork and the words of loss |
| names/ | Finds who an entry, a verb or a custody is about |
| periods/ | Tells an abbreviation's period from a gap's |
| losses/ | Finds losses, seizures and handovers, and the words that look back on them |
| parts/ | Takes one entry apart, and says what its dates mean |
| clauses/ | **Stage 2** splits the tokens into entries |
| drafts/ | **Stage 3** sorts the entries into owners, with their custodies and returns |
| owners/ | **Stage 4** reads each owner's name, dates and notes |

The main claims are in rules/histories.stet, promises.stet, sources.stet and evidence.stet, in showing/spans.stet, and
on `find_dates`, `read_owner`, `pass_to`, `read_custody`, `add_custody`, `hold`, `add_return`, `resume` and
`read_ownership` in reading/. The reader's tests share reading/helpers.tests.

The page uses Stet's look, data table, range slider, dialog, toasts and icons. Three parts were left. extra/code_view's
field colors programming languages, and this one needs the reader's own colors. extra/panes isn't needed for two columns
that stack on a phone. And widgets/tooltips would cover the bars, so the year under the pointer is explained in a line
below the chart.
