// Reads one clause into an owner, and decides whether that owner passes the work straight on.
import ../../rules/entry { Entry, Span, Standing }
import ../../rules/tenure { stated_tenure }
import ../../rules/years { Year }
import ../clauses/clauses { Clause }
import ../dates/dates { find_dates }
import ../losses/departures { Departure, losses_before }
import ../names/naming { is_anonymous, is_one_sale, is_present_owner }
import ../parts/departure_years { departure_year_of, missing_year_of }
import ../parts/doubts { has_doubt }
import ../parts/life_dates { Life, split_life_dates }
import ../parts/parts { Parts, parts_of }
import ../parts/roles { with_roles }
import ../parts/statements {
  Outcome, held_today, is_start, keeps_by_rule, last_since, owes_nothing_to_by, read_dates,
}
import ../parts/ties { is_go_between, is_only_tie, is_tied }
import ../tokens/tokens { Token, is_in_parentheses, span_of }
import ../words/vocabulary { senses_in }
import ./notes { Notes }

pub data Owner {
  entry: Entry,
  // Whether "his son" would be named after this entry. It can be so even if the owner is doubtful.
  names_heirs: Bool,
  lives: List<Life>,
  // The words of the name, and any tie, show whether an earlier entry's departure leads here.
  name: List<Token>,
  is_tied: Bool,
  departures: List<Departure>,
  earlier_losses: List<Departure>,
  // The words which say that this owner got the work after a loss.
  hindsight: Span?,
  // It's none unless the owner's own statements would let the work stay any longer.
  departure_year: Year? = none,
  // A return needs these three to read as more of the same entry. `since` has the words that would
  // reach today if this owner were the last.
  missing_year: Year?,
  since: Span? = none,
  tells_of_later: Bool,
  notes: Notes,
}

// `previous` is the owner before. If the entry is a return, `known_as` is the name as first given.
pub fn read_owner(
  clause: Clause,
  previous: read Owner?,
  next_entry: [Token],
  this_year: Year,
  known_as: [Token] = [],
) -> Owner {
  claim if split_life_dates(clause.tokens) returns split
      and find_dates(split.0, this_year) returns phrases {
    every statement in result.entry.statements { owes_nothing_to_by(phrases, statement.meaning) }
  }

  (written, lives) = split_life_dates(clause.tokens)
  words = span_of(clause.tokens)
  previous_name = previous?.name else []
  found =
    parts_of(written, previous_name, this_year, sequel_from: clause.sequel_from, known_as: known_as)
  parts = with_roles(found, written, previous_name, next_entry)
  (tokens, name) = (parts.tokens, parts.name)
  is_nameless = name.from == name.to
  is_dealer = is_in_parentheses(tokens, name.from)
  outcomes = read_dates(parts)
  are_ties_named = previous?.names_heirs else false
  has_name = is_named(parts, outcomes, are_ties_named)
  var owner = Owner {
    entry: Entry {
      words,
      name: if is_nameless { words } else { shown_name(tokens[name.from..name.to], lives) },
      standing: standing_of(parts, has_name),
      is_dealer,
      link: clause.link,
    },
    names_heirs: if is_go_between(parts, is_dealer, has_name) { are_ties_named } else { has_name },
    notes: Notes(lives.map(life => life.words), tokens),
    lives,
    name: tokens[name.from..name.to],
    is_tied: is_tied(parts),
    departures: parts.departures,
    earlier_losses: losses_before(tokens, parts.dates, name),
    hindsight: clause.hindsight,
    missing_year: missing_year_of(parts),
    tells_of_later: leaves_after(parts, name.to)
      or not outcomes.all(outcome => outcome is :stated(it) and is_start(it.meaning)),
  }

  if is_nameless { owner.notes.point_out(:no_name, words) }

  owner.add_dates(parts, outcomes, this_year)
  owner.notes.check_words(parts)
  owner.notes.check_starts(owner.entry.statements)
  if departure_year_of(parts, this_year) is some(year)
      and year < stated_tenure(owner.entry).end.latest.year {
    owner.departure_year = year
  }

  owner
}

// A semicolon can't be this owner's direct transfer if the words have sent the work elsewhere.
pub fn Owner.pass_to(edit self, next: Owner) {
  claim if @entry.link is :direct(_) {
    every departure in @departures { next.follows(departure) }
      and every loss in next.earlier_losses { next.follows(loss) }
  }

  // Whoever got the work after a loss never got it by a direct transfer.
  claim if next.hindsight is not none { @entry.link is not :direct(_) }

  :direct(mark) = @entry.link else return
  if @departures.first_where(departure => not next.follows(departure)) is some(departure) {
    @notes.point_out(:went_elsewhere, departure.words)
    @entry.link = :gap(mark)
  } else if next.earlier_losses.first_where(loss => not next.follows(loss)) is some(loss) {
    @notes.point_out(:lost_between, loss.words)
    @entry.link = :gap(mark)
  } else if next.hindsight is some(words) {
    @notes.point_out(:lost_earlier, words)
    @entry.link = :gap(mark)
  }
}

fn Owner.follows(self, departure: Departure) -> Bool {
  departure.leads_to(@name, is_tied: @is_tied)
}

// A name is shown as far as any life dates that interrupt it.
fn shown_name(name: [Token], lives: [Life]) -> Span {
  whole = span_of(name)
  life = lives.first_where(life => whole.covers(life.words)) else return whole
  span_of(name.filter(token => token.span.to <= life.words.from))
}

fn standing_of(parts: Parts, has_name: Bool) -> Standing {
  if has_doubt(parts) { return :doubtful }
  if has_name { :named } else { :unnamed }
}

fn is_named(parts: Parts, outcomes: [Outcome], are_ties_named: Bool) -> Bool {
  name = parts.tokens[parts.name.from..parts.name.to]

  // A sale in a known year is definite even without the house's name, and documents just that year.
  if is_one_sale(name) and outcomes.any(gives_year_of_sale) { return true }
  not is_anonymous(name) and (are_ties_named or not is_only_tie(parts))
}

fn gives_year_of_sale(outcome: Outcome) -> Bool {
  outcome is :stated(statement)
    and not statement.is_hedged
    and statement.meaning is :auctioned(years)
    and years.count() == 1
}

fn Owner.add_dates(edit self, parts: Parts, outcomes: [Outcome], this_year: Year) {
  proved require every outcome in outcomes { keeps_by_rule(parts.dates, outcome) }
  claim every statement in @entry.statements { owes_nothing_to_by(parts.dates, statement.meaning) }

  @entry.statements = @notes.sift(outcomes, this_year)
  if last_since(parts, @entry.statements) is some(words)
      and not leaves_after(parts, parts.dates[parts.dates.size - 1].to) {
    @since = words
  }

  if @words_for_today(parts) is some(words) { @entry.statements.push(held_today(words, this_year)) }
}

// "The present owner" has the work today, and so does a last owner who has had it "since 1960".
fn Owner.words_for_today(self, parts: Parts) -> Span? {
  if is_present_owner(parts.tokens[parts.name.from..parts.name.to]) { return @entry.name }
  if @entry.link == :last { @since } else { none }
}

fn leaves_after(parts: Parts, from: Int) -> Bool {
  not parts.departures.is_empty()
    or parts.tokens[from..].any(token => token.text is "until" | "till")
    or senses_in(parts.tokens[from..]).any(sense => sense is :giving | :returning | :seizing)
}
