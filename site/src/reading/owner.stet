// Reads one clause into an entry, and notes whatever it set aside or had doubts about.
import ../rules/entry { Entry, Span, Standing, Statement }
import ../rules/meaning { Meaning, is_sighting }
import ../rules/tenure { stated_tenure }
import ../rules/years { Year, Years, distant_future, distant_past }
import ./clauses { Clause }
import ./custodies { outlasts, read_custody }
import ./dates { find_dates, is_dated }
import ./departures { Departure, losses_before }
import ./doubts { has_doubt }
import ./holdings { Holding }
import ./life_dates { Life, split_life_dates }
import ./naming { is_anonymous, is_one_sale, is_present_owner }
import ./numerals { is_other_number, looks_like_year }
import ./parts { Parts, parts_of }
import ./remark { Remark }
import ./roles { with_roles }
import ./seizures { is_seizure_at }
import ./statements { Outcome, keeps_by_rule, owes_nothing_to_by, read_dates, year_of_loss }
import ./ties { is_go_between, is_only_tie, is_tied }
import ./tokens { Token, is_capitalized_at, is_in_parentheses, span_of, text_at }
import ./vocabulary { sense_at, senses_in }

// `asides` are the words that say nothing about ownership, such as life dates.
pub data Owner {
  entry: Entry,
  // Whether "his son" would be named after this entry. It can be so even if the owner is doubtful.
  names_heirs: Bool,
  lives: List<Life>,
  // The words of the name, and any tie, show whether an earlier entry's departure leads here.
  name: List<Token>,
  is_tied: Bool,
  departures: List<Departure>,
  earlier_losses: List<Departure>,
  // The words which say that this owner got the work after a loss.
  hindsight: Span?,
  // The year of a departure, if the owner's statements would let the work stay any longer.
  lost_in: Year? = none,
  // A return needs these three to read as more of the same entry. `since` has the words that would
  // reach today if this owner were the last.
  year_of_loss: Year?,
  since: Span? = none,
  tells_of_later: Bool,
  asides: List<Span> = [],
  remarks: List<Remark> = [],
}

// `previous` is the owner before. If the entry is a return, `known_as` is the name as first given.
pub fn read_owner(
  clause: Clause,
  previous: read Owner?,
  next_entry: [Token],
  this_year: Year,
  known_as: [Token] = [],
) -> Owner {
  claim if split_life_dates(clause.tokens) returns split
      and find_dates(split.0, this_year) returns phrases {
    every statement in result.entry.statements { owes_nothing_to_by(phrases, statement.meaning) }
  }

  (written, lives) = split_life_dates(clause.tokens)
  words = span_of(clause.tokens)
  previous_name = previous?.name else []
  found =
    parts_of(written, previous_name, this_year, sequel_from: clause.sequel_from, known_as: known_as)
  parts = with_roles(found, written, previous_name, next_entry)
  (tokens, name) = (parts.tokens, parts.name)
  is_nameless = name.from == name.to
  is_dealer = is_in_parentheses(tokens, name.from)
  outcomes = read_dates(parts)
  are_ties_named = previous?.names_heirs else false
  has_name = is_named(parts, outcomes, are_ties_named)
  var owner = Owner {
    entry: Entry {
      words,
      name: if is_nameless { words } else { shown_name(tokens[name.from..name.to], lives) },
      standing: standing_of(parts, has_name),
      is_dealer,
      link: clause.link,
    },
    names_heirs: if is_go_between(parts, is_dealer, has_name) { are_ties_named } else { has_name },
    asides: lives.map(life => life.words)
      + tokens.filter(token => token.kind == :aside).map(token => token.span),
    lives,
    name: tokens[name.from..name.to],
    is_tied: is_tied(parts),
    departures: parts.departures,
    earlier_losses: losses_before(tokens, parts.dates, name),
    hindsight: clause.hindsight,
    year_of_loss: year_of_loss(parts),
    tells_of_later: leaves_after(parts, name.to) or not outcomes.all(is_start),
  }

  if is_nameless { owner.remarks.push(Remark { concern: :no_name, words }) }

  owner.add_dates(parts, outcomes, this_year)
  owner.add_remarks(parts)
  if year_of_departure(parts, this_year) is some(year)
      and year < stated_tenure(owner.entry).end.latest.year {
    owner.lost_in = year
  }

  owner
}

// A semicolon can't be this owner's direct transfer if the words have sent the work elsewhere.
pub fn Owner.pass_to(edit self, next: Owner) {
  claim if @entry.link is :direct(_) {
    every departure in @departures { next.follows(departure) }
      and every loss in next.earlier_losses { next.follows(loss) }
  }

  // Whoever got the work after a loss never got it by a direct transfer.
  claim if next.hindsight is not none { @entry.link is not :direct(_) }

  :direct(mark) = @entry.link else return
  if @departures.first_where(departure => not next.follows(departure)) is some(departure) {
    @remarks.push(Remark { concern: :went_elsewhere, words: departure.words })
    @entry.link = :gap(mark)
  } else if next.earlier_losses.first_where(loss => not next.follows(loss)) is some(loss) {
    @remarks.push(Remark { concern: :lost_between, words: loss.words })
    @entry.link = :gap(mark)
  } else if next.hindsight is some(words) {
    @remarks.push(Remark { concern: :lost_earlier, words })
    @entry.link = :gap(mark)
  }
}

pub fn Owner.add_custody(edit self, holding: Holding, this_year: Year) {
  // The holder changes nothing of who the owner is, how they pass the work on, or who their heirs
  // are.
  claim identical(@entry, Entry {
    ..old @entry,
    statements: @entry.statements,
    custodies: @entry.custodies,
  })

  claim @names_heirs == old @names_heirs

  // The harm to rule out: a custody's date is taken for a purchase or a parting.
  claim stated_tenure(@entry).start.earliest.year == stated_tenure(old @entry).start.earliest.year
  claim stated_tenure(@entry).end.latest.year == stated_tenure(old @entry).end.latest.year

  held = read_custody(holding, @lost_in, this_year)
  @entry.custodies.push(held.custody)
  @entry.statements.extend(held.statements)
  @asides.extend(held.asides)
  @remarks.extend(held.remarks)
}

// Goes on with this ownership. `again` is the return's entry, read as if it were an owner's.
pub fn Owner.add_return(edit self, again: Owner, this_year: Year) {
  // It's still the owner as first given, who's named no more surely than before.
  claim @entry.name == old @entry.name and @names_heirs == old @names_heirs
  claim @entry.standing == old @entry.standing or @entry.standing == :doubtful

  // Each date keeps its years. It's a parting if it was one, and otherwise only a sighting.
  spec earlier_count = old @entry.statements.size
  claim every at, said in again.entry.statements {
    @entry.statements.get(earlier_count + at) is some(kept)
      and kept.meaning.years() == said.meaning.years()
      and if said.meaning is :parted(_) {
        kept.meaning == said.meaning
      } else {
        is_sighting(kept.meaning)
      }
  }

  // The harm to rule out: a return's date is taken for a purchase.
  claim stated_tenure(@entry).start.earliest.year <= stated_tenure(old @entry).start.earliest.year

  // So `pass_to` will see each loss.
  claim @departures == old @departures + again.departures

  if again.year_of_loss is not none {
    for edit statement in @entry.statements {
      if outlasts(statement, again.year_of_loss) { statement.is_hedged = true }
    }
  }

  // As in "Roth, by 1946, until 1950 [looted 1941]", where the loss came before the return.
  said = again.entry.statements
  is_late = said.any(it => is_start(:stated(it)) and outlasts(it, again.lost_in))
  for statement in said {
    is_parting = statement.meaning is :parted(_)
    @entry.statements.push(Statement {
      meaning: if is_parting { statement.meaning } else { statement.meaning.as_sighting() },
      words: statement.words,
      is_hedged: statement.is_hedged or (is_late and outlasts(statement, again.lost_in)),
    })
  }

  if again.tells_of_later or again.since is not none { @since = again.since }
  if again.entry.link == :last and again.since is none and @since is some(words) {
    @entry.statements.push(Statement { meaning: :still_held(Years.only(this_year)), words })
  }

  // A hedge that follows a later custody casts doubt as it would in the first entry.
  if again.entry.standing == :doubtful { @entry.standing = :doubtful }
  @entry.link = again.entry.link
  @departures.extend(again.departures)
  @lives.extend(again.lives)
  @asides.extend(again.asides)
  @remarks.extend(again.remarks)
  if again.lost_in is some(year) and year < stated_tenure(@entry).end.latest.year {
    @lost_in = year
  }
}

// The first year that's given with the first departure or after it, even in square brackets.
fn year_of_departure(parts: Parts, this_year: Year) -> Year? {
  from = (try parts.departures.first()).words.from
  words = parts.tokens
    .filter(token => from <= token.span.from)
    .flat_map(token => if token.kind == :aside {
      token.words_inside()
    } else {
      List.filled(1, token)
    })

  (try find_dates(words, this_year).first()).years.last
}

fn Owner.follows(self, departure: Departure) -> Bool {
  departure.leads_to(@name, is_tied: @is_tied)
}

// A name is shown as far as any life dates that interrupt it.
fn shown_name(name: [Token], lives: [Life]) -> Span {
  whole = span_of(name)
  life = lives.first_where(life => whole.covers(life.words)) else return whole
  span_of(name.filter(token => token.span.to <= life.words.from))
}

fn standing_of(parts: Parts, has_name: Bool) -> Standing {
  if has_doubt(parts) { return :doubtful }
  if has_name { :named } else { :unnamed }
}

fn is_named(parts: Parts, outcomes: [Outcome], are_ties_named: Bool) -> Bool {
  name = parts.tokens[parts.name.from..parts.name.to]

  // A sale in a known year is definite even without the house's name, and documents just that year.
  if is_one_sale(name) and outcomes.any(gives_year_of_sale) { return true }
  not is_anonymous(name) and (are_ties_named or not is_only_tie(parts))
}

fn gives_year_of_sale(outcome: Outcome) -> Bool {
  outcome is :stated(statement)
    and not statement.is_hedged
    and statement.meaning is :auctioned(years)
    and years.count() == 1
}

fn is_start(outcome: Outcome) -> Bool {
  outcome is :stated(statement) and statement.meaning is :acquired(_) | :held_by(_)
}

fn Owner.add_dates(edit self, parts: Parts, outcomes: [Outcome], this_year: Year) {
  proved require @entry.statements.is_empty(),
    every outcome in outcomes { keeps_by_rule(parts.dates, outcome) }
  claim every statement in @entry.statements { owes_nothing_to_by(parts.dates, statement.meaning) }

  for outcome in outcomes {
    match outcome {
      :stated(statement) if statement.meaning.years().first > this_year =>
        @remarks.push(Remark { concern: :future_year, words: statement.words })
      :stated(statement) => @entry.statements.push(statement)
      :life_date(words) => @asides.push(words)
      :unread(words) => @remarks.push(Remark { concern: :unread_year, words })
    }
  }

  @since = @open_since(parts)
  if @words_for_today(parts) is some(words) {
    @entry.statements.push(Statement { meaning: :still_held(Years.only(this_year)), words })
  }
}

// "The present owner" has the work today, and so does a last owner who has had it "since 1960".
fn Owner.words_for_today(self, parts: Parts) -> Span? {
  if is_present_owner(parts.tokens[parts.name.from..parts.name.to]) { return @entry.name }
  if @entry.link == :last { @since } else { none }
}

// The words of a last date such as "since 1960", unless it's hedged or the work leaves after it.
fn Owner.open_since(self, parts: Parts) -> Span? {
  (date, statement) = (try parts.dates.last(), try @entry.statements.last())
  is_since =
    parts.tokens[date.from].text == "since" and statement.words.covers(parts.tokens[date.from].span)
  is_open = is_since and not leaves_after(parts, date.to)
  if is_open and not statement.is_hedged { statement.words } else { none }
}

fn leaves_after(parts: Parts, from: Int) -> Bool {
  not parts.departures.is_empty()
    or parts.tokens[from..].any(token => token.text is "until" | "till")
    or senses_in(parts.tokens[from..]).any(sense => sense is :giving | :returning | :seizing)
}

fn Owner.add_remarks(edit self, parts: Parts) {
  claim identical(@entry, old @entry)

  note_words(parts, edit @asides, edit @remarks)
  starts = @entry.statements.filter(statement => gives_start(statement.meaning))
  if starts.get(1) is some(second) {
    @remarks.push(Remark { concern: :two_owners, words: second.words })
  }
}

pub fn note_words(parts: Parts, edit asides: List<Span>, edit remarks: List<Remark>) {
  for at, token in parts.tokens {
    if looks_like_year(token) and not is_dated(parts.dates, at) {
      if is_other_number(parts.tokens, at) {
        asides.push(token.span)
      } else {
        remarks.push(Remark { concern: :unread_year, words: token.span })
      }
    }

    if suggests_force(parts.tokens, at) {
      remarks.push(Remark { concern: :seizure, words: token.span })
    }

    if at >= parts.name.to and introduces_buyer(parts, at) {
      remarks.push(Remark { concern: :another_owner, words: span_of(parts.tokens[at..at + 3]) })
    }
  }
}

fn suggests_force(tokens: [Token], at: Int) -> Bool {
  inside = tokens[at].words_inside()
  for position in 0..inside.size {
    if suggests_force(inside, position) { return true }
  }

  is_seizure_at(tokens, at) or tokens[at].text is "forced" | "duress"
}

// "After 1920 and before 1925" is a single start, so an open-ended date isn't counted.
fn gives_start(meaning: Meaning) -> Bool {
  years = meaning.years()
  meaning is :acquired(_) | :held_by(_)
    and years.first > distant_past
    and years.last < distant_future
}

// As in "where acquired by Adler".
fn introduces_buyer(parts: Parts, at: Int) -> Bool {
  sense_at(parts.tokens, at) == :getting
    and text_at(parts.tokens, at + 1) == "by"
    and is_capitalized_at(parts.tokens, at + 2)
    and not is_dated(parts.dates, at + 1)
}
