# Reviews

## 2027-01-09, after returns (ff52574)

I read about 400 handwritten paragraphs through the reader, and ran those under "Bugs" again in the built
page, in Chromium. The period is always 1933–1945. "All-clear" means the heading "All 13 years are
documented", with no note.

These held up:

- The proved rules, in the built page. On 1,500 generated paragraphs with loans and returns, a brute-force
  model agreed on whether there was a contradiction, and no year was documented without a certain owner.
- Dragging, typing years, reloading, the copied report, several deletions in a row and full storage.
- Size. A paragraph with 1,000 returns or owners is drawn in half a second, and a collection of 1,000 works
  opens in under a second. Fifty returns take 0.04 s, so the 40 s in the last closing note isn't the page's.

### Bugs, worst first

1. **The year an owner parted with the work is read as their purchase.**
   - Input: `Hugo Roth, 1920; Max Adler, London (Christie's, London, 1946, lot 4); Aldgate Bank, 1946.`
     So too with `Max Adler, Berlin (–1946)`, `Max Adler, Berlin, unknown–1946` or
     `Max Adler, Berlin, [1935]–1946` for the second entry.
   - Right: 13 uncertain years, since nothing dates the transfer from Roth to Adler. The page says so of
     `(sale, Christie's, London, 1946, lot 4)` and `(?–1946)`.
   - Seen: an all-clear. Adler "acquired in 1946, left in 1946", so Roth keeps it through the war.

2. **A confiscation that's pasted from a PDF is missed.**
   - Input: `Hugo Roth, 1920, conﬁscated by the Gestapo; Aldgate Bank, 1950.`, with the ligature "ﬁ"
     (U+FB01). So too with a soft hyphen (U+00AD) after "con", or `con-` and a line break.
   - Right: a gap, 13 uncertain years and two notes, as for plain "confiscated". The first two look the
     same as that on the screen.
   - Seen: an all-clear, and a direct transfer from Roth to the bank.

3. **A confiscation that a return looks back on leaves its years documented.**
   - Input: `Hugo Roth, 1925; stored with Schenker, 1939; returned to Roth, 1946, after its confiscation;
     Aldgate Bank, 1950.` So too with README.md's own `Roth, 1946, after its confiscation`.
   - Right: a gap before the return, and 1940–1945 uncertain, as for `stored with Schenker, 1939,
     confiscated; Roth, 1946`. README.md rules out a direct transfer from an owner who lost the work.
   - Seen: "All 13 years are documented, with 2 notes to check". Roth hands it directly to Roth in 1946,
     and the gap is put after the return, in 1946–1950.

4. **A restitution or a repurchase is taken for a return.**
   - Input: `Hugo Roth, 1925; stored with Schenker, 1939; Roth, by 1946, by restitution; Aldgate Bank,
     1950.` So too with `by repurchase`.
   - Right: three owners, and 1940–1945 uncertain, as for `by purchase` and `repurchased`. The ticket says
     that an entry which gets the work in another way is no return.
   - Seen: an all-clear, and one ownership of Roth's from 1925 to 1950.

5. **An auction house keeps the work for 18 years.**
   - Input: `Hugo Roth, 1920; (Lempertz, Cologne, 1932, lots 4–5); Aldgate Bank, 1950.` So too with
     `Paris, Hôtel Drouot, 1932`, `Sotheby Parke Bernet, New York, 1932` or `Christie, Manson & Woods,
     London, 1932` for the second entry. `(Lempertz, Cologne, 1932, lot 4, dated 1620)` does it with a note.
   - Right: it came and went in 1932, so all 13 years need documents, as for `lot 4` and `Hôtel Drouot,
     Paris, 1932`. README.md says that no auction house keeps a work.
   - Seen: an all-clear. The house "acquired in 1932, left in 1950".

6. **A stated doubt is dropped.**
   - Input: `Hugo Roth, 1920–50 (not confirmed).`, `Hugo Roth (doubtful), 1920–50.`, `Purportedly Hugo
     Roth, 1920–50.` or `Might have been with Hugo Roth, 1920–50.`
   - Right: a doubtful owner and 13 uncertain years, as for `(unconfirmed)`, or at least a note.
   - Seen: an all-clear. The last two have owners named "Purportedly Hugo Roth" and "Might have been with
     Hugo Roth".

7. **A latest possible year is read as the year of purchase.**
   - Input: `Hugo Roth, 1920; Max Adler, 1946, if not earlier.` So too with `1946 at latest`.
   - Right: 13 uncertain years, as for `1946 at the latest`. All of these mean "by 1946", which SPEC.md
     says is never a purchase in that year.
   - Seen: an all-clear. Adler "acquired in 1946".

8. **Two museums in different towns become one owner.**
   - Input: `Museum of Fine Arts, Boston, 1925; lent to the Kunsthaus, 1930–35; Museum of Fine Arts,
     Houston, by 1946; Aldgate Bank, 1950.`
   - Right: three owners, and 1936–1945 uncertain, as in the ticket's case 5. A person can move to another
     town, but the town is part of which museum this is.
   - Seen: an all-clear, and one row from 1925 to 1950.

9. **"After which" puts a loss before the loan that it follows.**
   - Input: `Hugo Roth, 1920 (lent to Weiss, 1930–35), after which it was confiscated; Aldgate Bank, 1950.`
   - Right: the loan is Roth's, 1933–1935 are documented, and a gap comes before the bank.
   - Seen: Roth "left between 1920 and 1930". An unnamed owner has the loan and hands the work directly to
     the bank, and all 13 years are uncertain.

10. **Undo in one tab erases what was typed in another.** I saw this one in the simulated browser.
    - Input: open one work in two tabs, and delete it in the second. The first goes blank, so type a
      paragraph there, which is listed as "Untitled work". Then click Undo in the second.
    - Right: both paragraphs are kept.
    - Seen: the deleted work replaces the new one, with no warning.

### For the owner to decide

Each of these gives an all-clear, unless its line says otherwise. README.md names some as limits or choices.

- **A seller who isn't the owner before.** `Hugo Roth, 1920; Aldgate Bank, purchased from Max Adler, 1950.`
  is a direct transfer from Roth, even with "from a private collector". Yet `Roth, 1920, sold to Max Adler;`
  makes a gap.
- **A loss that's only implied.** `Hugo Roth, 1920; restituted to the heirs of Hugo Roth, 1950.` keeps the
  work with Roth until then. So do `recovered by the Allies, 1946` and `stored with Schenker, 1939, never
  recovered; Aldgate Bank, 1950`, or "never returned".
- **A sale, and then the same owner in an exact year.** `Hugo Roth, 1925; stored with Schenker, 1939, sold;
  Roth, 1946` is no return, but it's a direct transfer from Roth to Roth in 1946. So is `Roth, bought back
  1946`. And `Hugo Roth, 1925, sold at Graupe; lent to the Kunsthaus, 1936; Hugo Roth, by 1946` is a return.
- **A return that's dated before its loan.** `lent to the Kunsthaus, 1940; returned to Roth, 1935` is no
  contradiction, and its bar covers 1935–1940.
- **Relatives who pass for a return.** "Roth, Karl" and "Roth, Anna Maria" are Hugo Roth, "Hans-Georg Roth"
  is Hans Roth, and "Hugo Roth (1890–1970)" is "Hugo Roth (1850–1936)".
- **Square brackets.** `[unconfirmed]` is set aside, though `(unconfirmed)` and `[possibly]` count. So are
  `[sold to Weiss]` and `[taken away in 1940]`.
- **A period that's taken for an abbreviation's.** `Hugo Roth, 1920, Frankfurt/M. Max Adler; Aldgate Bank,
  1950.` loses Adler and the gap. "Vienna I." and "Bond St." lose an owner too.
- **A holder who's taken for an owner.** After `Private collection, 1920;`, both `loaned to the Kunsthaus,
  1930–50` and `(Graupe, 1932, unsold); Aldgate Bank, 1950` document every year.
- **Words that pass for an ownership:** the citation in `Max Adler (Venturi 1930)`, the life dates in `Max
  Adler, Banker (1902–1980)` and `Max Adler (Berlin, 1902–1980)`, and the town in `Winterthur, 1930–50`.
  In `Adler, 1930, Weiss, Basel; Aldgate Bank, 1950.`, Weiss is lost.
- **Years that stay documented after a seizure,** with notes: `Hugo Roth, 1920–50, looted` and `seized by
  the Gestapo, 1933; stored with Schenker; returned 1946`.
- **A saved collection that can't be read.** When I cut its text short, the page showed the three examples
  in its place, and didn't say that anything was wrong.
