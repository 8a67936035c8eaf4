# Reviews

## 2027-01-09, after returns (ff52574)

I read about 400 handwritten paragraphs through the reader, and ran those under "Bugs" again in the built
page, in Chromium. The period is always 1933–1945. "All-clear" means the heading "All 13 years are
documented", with no note.

These held up:

- The proved rules, in the built page. On 1,500 generated paragraphs with loans and returns, a brute-force
  model agreed on whether there was a contradiction, and no year was documented without a certain owner.
- Dragging, typing years, reloading, the copied report, several deletions in a row and full storage.
- Size. A paragraph with 1,000 returns or owners is drawn in half a second, and a collection of 1,000 works
  opens in under a second. Fifty returns take 0.04 s, so the 40 s in the last closing note isn't the page's.

### Bugs, worst first

1. **The year an owner parted with the work is read as their purchase.**
   - Input: `Hugo Roth, 1920; Max Adler, London (Christie's, London, 1946, lot 4); Aldgate Bank, 1946.`
     So too with `Max Adler, Berlin (–1946)`, `Max Adler, Berlin, unknown–1946` or
     `Max Adler, Berlin, [1935]–1946` for the second entry.
   - Right: 13 uncertain years, since nothing dates the transfer from Roth to Adler. The page says so of
     `(sale, Christie's, London, 1946, lot 4)` and `(?–1946)`.
   - Seen: an all-clear. Adler "acquired in 1946, left in 1946", so Roth keeps it through the war.

2. **A confiscation that's pasted from a PDF is missed.**
   - Input: `Hugo Roth, 1920, conﬁscated by the Gestapo; Aldgate Bank, 1950.`, with the ligature "ﬁ"
     (U+FB01). So too with a soft hyphen (U+00AD) after "con", or `con-` and a line break.
   - Right: a gap, 13 uncertain years and two notes, as for plain "confiscated". The first two look the
     same as that on the screen.
   - Seen: an all-clear, and a direct transfer from Roth to the bank.

3. **A confiscation that a return looks back on leaves its years documented.**
   - Input: `Hugo Roth, 1925; stored with Schenker, 1939; returned to Roth, 1946, after its confiscation;
     Aldgate Bank, 1950.` So too with README.md's own `Roth, 1946, after its confiscation`.
   - Right: a gap before the return, and 1940–1945 uncertain, as for `stored with Schenker, 1939,
     confiscated; Roth, 1946`. README.md rules out a direct transfer from an owner who lost the work.
   - Seen: "All 13 years are documented, with 2 notes to check". Roth hands it directly to Roth in 1946,
     and the gap is put after the return, in 1946–1950.

4. **A restitution or a repurchase is taken for a return.**
   - Input: `Hugo Roth, 1925; stored with Schenker, 1939; Roth, by 1946, by restitution; Aldgate Bank,
     1950.` So too with `by repurchase`.
   - Right: three owners, and 1940–1945 uncertain, as for `by purchase` and `repurchased`. The ticket says
     that an entry which gets the work in another way is no return.
   - Seen: an all-clear, and one ownership of Roth's from 1925 to 1950.

5. **An auction house keeps the work for 18 years.**
   - Input: `Hugo Roth, 1920; (Lempertz, Cologne, 1932, lots 4–5); Aldgate Bank, 1950.` So too with
     `Paris, Hôtel Drouot, 1932`, `Sotheby Parke Bernet, New York, 1932` or `Christie, Manson & Woods,
     London, 1932` for the second entry. `(Lempertz, Cologne, 1932, lot 4, dated 1620)` does it with a note.
   - Right: it came and went in 1932, so all 13 years need documents, as for `lot 4` and `Hôtel Drouot,
     Paris, 1932`. README.md says that no auction house keeps a work.
   - Seen: an all-clear. The house "acquired in 1932, left in 1950".

6. **A stated doubt is dropped.**
   - Input: `Hugo Roth, 1920–50 (not confirmed).`, `Hugo Roth (doubtful), 1920–50.`, `Purportedly Hugo
     Roth, 1920–50.` or `Might have been with Hugo Roth, 1920–50.`
   - Right: a doubtful owner and 13 uncertain years, as for `(unconfirmed)`, or at least a note.
   - Seen: an all-clear. The last two have owners named "Purportedly Hugo Roth" and "Might have been with
     Hugo Roth".

7. **A latest possible year is read as the year of purchase.**
   - Input: `Hugo Roth, 1920; Max Adler, 1946, if not earlier.` So too with `1946 at latest`.
   - Right: 13 uncertain years, as for `1946 at the latest`. All of these mean "by 1946", which SPEC.md
     says is never a purchase in that year.
   - Seen: an all-clear. Adler "acquired in 1946".

8. **Two museums in different towns become one owner.**
   - Input: `Museum of Fine Arts, Boston, 1925; lent to the Kunsthaus, 1930–35; Museum of Fine Arts,
     Houston, by 1946; Aldgate Bank, 1950.`
   - Right: three owners, and 1936–1945 uncertain, as in the ticket's case 5. A person can move to another
     town, but the town is part of which museum this is.
   - Seen: an all-clear, and one row from 1925 to 1950.

9. **"After which" puts a loss before the loan that it follows.**
   - Input: `Hugo Roth, 1920 (lent to Weiss, 1930–35), after which it was confiscated; Aldgate Bank, 1950.`
   - Right: the loan is Roth's, 1933–1935 are documented, and a gap comes before the bank.
   - Seen: Roth "left between 1920 and 1930". An unnamed owner has the loan and hands the work directly to
     the bank, and all 13 years are uncertain.

10. **Undo in one tab erases what was typed in another.** I saw this one in the simulated browser.
    - Input: open one work in two tabs, and delete it in the second. The first goes blank, so type a
      paragraph there, which is listed as "Untitled work". Then click Undo in the second.
    - Right: both paragraphs are kept.
    - Seen: the deleted work replaces the new one, with no warning.

### For the owner to decide

Each of these gives an all-clear, unless its line says otherwise. README.md names some as limits or choices.

- **A seller who isn't the owner before.** `Hugo Roth, 1920; Aldgate Bank, purchased from Max Adler, 1950.`
  is a direct transfer from Roth, even with "from a private collector". Yet `Roth, 1920, sold to Max Adler;`
  makes a gap.
- **A loss that's only implied.** `Hugo Roth, 1920; restituted to the heirs of Hugo Roth, 1950.` keeps the
  work with Roth until then. So do `recovered by the Allies, 1946` and `stored with Schenker, 1939, never
  recovered; Aldgate Bank, 1950`, or "never returned".
- **A sale, and then the same owner in an exact year.** `Hugo Roth, 1925; stored with Schenker, 1939, sold;
  Roth, 1946` is no return, but it's a direct transfer from Roth to Roth in 1946. So is `Roth, bought back
  1946`. And `Hugo Roth, 1925, sold at Graupe; lent to the Kunsthaus, 1936; Hugo Roth, by 1946` is a return.
- **A return that's dated before its loan.** `lent to the Kunsthaus, 1940; returned to Roth, 1935` is no
  contradiction, and its bar covers 1935–1940.
- **Relatives who pass for a return.** "Roth, Karl" and "Roth, Anna Maria" are Hugo Roth, "Hans-Georg Roth"
  is Hans Roth, and "Hugo Roth (1890–1970)" is "Hugo Roth (1850–1936)".
- **Square brackets.** `[unconfirmed]` is set aside, though `(unconfirmed)` and `[possibly]` count. So are
  `[sold to Weiss]` and `[taken away in 1940]`.
- **A period that's taken for an abbreviation's.** `Hugo Roth, 1920, Frankfurt/M. Max Adler; Aldgate Bank,
  1950.` loses Adler and the gap. "Vienna I." and "Bond St." lose an owner too.
- **A holder who's taken for an owner.** After `Private collection, 1920;`, both `loaned to the Kunsthaus,
  1930–50` and `(Graupe, 1932, unsold); Aldgate Bank, 1950` document every year.
- **Words that pass for an ownership:** the citation in `Max Adler (Venturi 1930)`, the life dates in `Max
  Adler, Banker (1902–1980)` and `Max Adler (Berlin, 1902–1980)`, and the town in `Winterthur, 1930–50`.
  In `Adler, 1930, Weiss, Basel; Aldgate Bank, 1950.`, Weiss is lost.
- **Years that stay documented after a seizure,** with notes: `Hugo Roth, 1920–50, looted` and `seized by
  the Gestapo, 1933; stored with Schenker; returned 1946`.
- **A saved collection that can't be read.** When I cut its text short, the page showed the three examples
  in its place, and didn't say that anything was wrong.

## 2027-01-09, a second look (a070b29)

The code is the same as in the review above, so its bugs still stand, and none is repeated here. I read
about 400 other paragraphs in the built page, in Chromium, and saw everything below there. The period and
"all-clear" are as above.

These held up:

- The drawn spans. On 2,000 generated paragraphs, a brute-force model agreed on whether there was a
  contradiction, and on every certain and possible bar of the 1,630 that had none. Every year had
  supporting words.
- About 57,000 jumbled or mangled paragraphs, none of which crashed the page.
- Typing in two real tabs, Ctrl+Z after opening another work, a double click on Delete, years that are
  mistyped, Escape in a drag, zooming, the table's pages, the print layout, and a CSV whose title has a
  formula and quotes.

### Bugs, worst first

1. **The next owner's purchase is read as the seller's.**
   - Input: `Hugo Roth, 1920; Max Adler, from whom it was purchased in 1946; Aldgate Bank.` So too with
     `from whose estate purchased in 1946`, `purchased in 1946 by Aldgate Bank` or `bequest 1946 to Aldgate
     Bank` after Adler's name, and with `(Galerie Fischer, Lucerne), where acquired in 1946` for his entry.
   - Right: the work left Adler in 1946, and all 13 years are uncertain, since nothing says when he got
     it. The page says so of `from whom purchased in 1946`.
   - Seen: an all-clear. Adler "acquired in 1946", so Roth keeps it through the war.

2. **"Whereabouts unknown" and "lost" are missed after a dash or one more word.**
   - Input: `Hugo Roth, 1920 – whereabouts unknown; Aldgate Bank, 1950.` So too with a colon for the dash,
     and with `subsequent whereabouts unknown`, `believed lost`, `declared missing` or `who lost the
     painting` after a comma.
   - Right: a gap, 13 uncertain years and a note, as for `1920, whereabouts unknown` and `who lost it`.
     README.md rules out a direct transfer from an owner who is said to have lost the work.
   - Seen: an all-clear, and a direct transfer from Roth to the bank.

3. **The year of a death or a deportation is read as a purchase.**
   - Input: `Hugo Roth, 1920; Max Adler, died Auschwitz, 1942; Aldgate Bank, 1950.` So too with `d.
     Auschwitz, 1942`, `died at Auschwitz, 1942`, `deported to Theresienstadt, 1942` or `on his death, 1942`.
   - Right: 13 uncertain years and a note, as for `died Berlin, 1942` and `died in Theresienstadt, 1942`.
   - Seen: an all-clear. Adler "acquired in 1942, left in 1950".

4. **An ellipsis makes no gap.**
   - Input: `Hugo Roth, 1920, Berlin […]; Aldgate Bank, 1950.` So too with `Berlin [...];` and `Berlin…;`,
     and with `Hugo Roth, 1920; [. . .] Aldgate Bank, 1950.`
   - Right: a gap and 13 uncertain years, as for `1920 […];`. README.md says that an ellipsis is a possible
     gap, in brackets too.
   - Seen: an all-clear, and a direct transfer from Roth to the bank.

5. **Owners that the work passed "through" are skipped.**
   - Input: `Hugo Roth, 1920; through various owners to Aldgate Bank, 1950.` So too with `via the art
     market to` or `passed through various owners to`.
   - Right: 13 uncertain years, as for `Hugo Roth, 1920; various owners; Aldgate Bank, 1950.`
   - Seen: an all-clear, with Roth keeping it until 1950. In the first two, the bank has no row, and its
     1950 goes to the go-between. `through Knoedler to Aldgate Bank, 1950` loses the bank in the same way.

6. **A sale to someone else makes no gap.**
   - Input: `Hugo Roth, purchased 1920 (his sale, Graupe, lot 4, to Weiss); Aldgate Bank, 1950.` So too
     with `Hugo Roth, 1920, his sale to Weiss;` for the first entry, and with `Hugo Roth, 1920, sold to the
     Kunstmuseum Basel; Kunstmuseum Bern, 1950.`
   - Right: a gap, 13 uncertain years and a note. The first input gets those without its "purchased".
     README.md says so of a work that went to someone who isn't the next owner.
   - Seen: an all-clear, and a direct transfer from Roth in 1950.

7. **Exhibitions and books become owners.**
   - Input: `Private collection, 1920; exhibited at the Kunsthaus, 1930; Aldgate Bank, 1950.` So too with
     `published by Venturi, 1930`, and with a list that's pasted along with the paragraph, as in `Hugo Roth,
     1920–30. Exhibited: Kunsthaus, Zurich, 1930; Tate, London, 1950.` or `Hugo Roth, 1920–30. Literature:
     Venturi, 1930; Rewald, 1950.` A blank line before the heading doesn't help.
   - Right: 13 uncertain years, as for `lent to the Kunsthaus, 1930`. No named owner has it in those years.
   - Seen: an all-clear. The Kunsthaus, Venturi or "Literature" owns it from 1930 to 1950.

8. **A parting year in two digits is dropped, which hides a contradiction.**
   - Input: `Hugo Roth, 1920–’38; Aldgate Bank, 1950.` So too with `1920 to 38`, `1920--38`, `1920, until
     ’38` or `1920, sold 12.5.38`.
   - Right: 1938–1945 are contradictory, as for `1920–38`, or at least a note that a date wasn't used.
   - Seen: an all-clear. Roth "left in 1950".

9. **A holder in quotation marks becomes an owner.**
   - Input: `Private collection, 1920; lent to “Kunsthaus Zürich”, 1930–50.` So too with straight quotes,
     and with `lent to: Kunsthaus`.
   - Right: a loan and 13 uncertain years, as without the quotes. "Lent to" is one of custody's own
     wordings, and README.md says that a holder's name documents no year.
   - Seen: an all-clear, with the Kunsthaus as the second owner.

10. **A vague date is taken for a sure one.**
    - Input: `Hugo Roth, 1920. Max Adler, sometime during 1930–46. Aldgate Bank, 1950.` Also `Hugo Roth,
      1920; Max Adler, 1946, or thereabouts.`
    - Right: 13 uncertain years for the first, as for `sometime between 1930 and 1946`. For the second,
      1942–1945 are uncertain, as for `c. 1946`.
    - Seen: an all-clear for both. Adler certainly has it for all of 1930–1946, or "acquired in 1946".

11. **"All dates" leaves out a purchase that was made this year.**
    - Input: in 2027, paste `Hugo Roth, 1920–35. Aldgate Bank, purchased 2027.` and click **All dates**.
    - Right: the period is 1920–2027, and the gap needs documents. With 2026, the page says "90 of 107
      years still need documents".
    - Seen: the period is 1920–1935, the chart ends in 1938, and "All 16 years are documented".

### For the owner to decide

Each of these gives an all-clear. README.md names some as limits or choices.

- **A footnote that tells of a seizure.** After `Hugo Roth, 1920;[1] Aldgate Bank, 1950.` and a blank line,
  `[1] Confiscated by the Gestapo in 1938.` is set aside, though the same words in square brackets make a
  gap. README.md doesn't say that all the text from such a footnote on is skipped.
- **A hedged parting.** `Hugo Roth, 1920, probably until 1938; Aldgate Bank, 1950.` keeps the work with Roth
  until 1950, and nothing says that this goes against the paragraph's own best guess. So do `possibly sold
  1935`, `until [1938]` and the undated `sold during the war`.
- **Common words that pass for a name.** `Painted in 1908; Aldgate Bank, 1950.` has an owner called
  "Painted". So too for `Unlocated, 1930–50` and `Temporarily lent to the Kunsthaus, 1930–50`, and for a
  title on the line above `Private collection, 1920–50.`
- **One owner to a line, with no semicolons.** `Hugo Roth, Berlin, by 1920`, with `Private collection,
  Switzerland, until 1950` on the next line, is Roth's throughout.
- **A choice of owners who each have a town.** `Either Hugo Roth, Berlin, or Max Adler, Basel, 1920–50.` is
  certainly Roth's.
- **Handovers in words that the page doesn't know,** as in `Hugo Roth, 1920, surrendered to the Gestapo;
  Aldgate Bank, 1950.` So too with `ceded to the Reich`, `traded to Weiss` and `gifted to Weiss`.
- **A word inside a custody's wording.** After `Private collection, 1920;`, both `lent anonymously to the
  Kunsthaus, 1930–50` and `deposited for safekeeping with the Kunsthaus, 1930–50` make a named owner.
- **A first sighting that's taken for a purchase.** After `Hugo Roth, 1920;`, each of `Max Adler, documented
  from 1946`, `Max Adler, 1946 (first recorded)` and `rediscovered 1946` keeps the work with Roth until then.
