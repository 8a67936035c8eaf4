// Sorts the clauses into owners. A custody goes to the owner whose it is, and so do the words after
// it, so that a loss or a sale reads there as it would in the owner's own entry.
import ../rules/entry { Link, Span }
import ../rules/years { Year }
import ./clauses { Clause }
import ./custody_words { find_openings, may_have_custody }
import ./dates { find_dates }
import ./departures { Parties, find_departures, no_parties, opening_loss }
import ./doubts { has_doubt }
import ./hindsight { find_hindsight }
import ./holdings { Holding, cut_holding }
import ./identities { Identity, identity_of }
import ./life_dates { split_life_dates }
import ./look_backs { looks_back_after_custody }
import ./names { find_name }
import ./naming { is_anonymous }
import ./parts { Parts, parts_of }
import ./purchases { Purchase, find_purchase }
import ./remark { Remark }
import ./restitutions { handed_back }
import ./returns { Return, find_return, tells_of_sale }
import ./rewording { comma_at, invented_word }
import ./same_party { is_same_party }
import ./tokens { Token, span_of }

// All that's said of one owner, up to any return. The clause has none of the custodies' words.
pub data Draft {
  clause: Clause,
  holdings: List<Holding> = [],
  is_implied: Bool = false,
  remarks: List<Remark> = [],
  // The entry is a return, so it goes on with the ownership of the draft before.
  is_return: Bool = false,
}

// `unexplained` has the restitutions and recoveries that no earlier words explain.
pub fn drafts_of(clauses: [Clause], unexplained: [Token], this_year: Year) -> List<Draft> {
  var sorter = Sorter { this_year, unexplained: Set.of(unexplained.map(word => word.span)) }
  for clause in clauses { sorter.add(clause) }
  sorter.drafts
}

// The latest owner, as far as the words have been read. An auction keeps no work.
data Keeper {
  parties: Parties,
  identity: Identity? = none,
  has_left: Bool = false,
  is_sold: Bool = false,
  is_auction: Bool = false,
}

// `keeper` is worked out only when a custody needs it, since that takes a reading of the entry.
type Sorter {
  this_year: Year,
  unexplained: Set<Span>,
  drafts: List<Draft> = [],
  keeper: Keeper? = none,
}

fn Sorter.add(edit self, clause: Clause) {
  tokens = clause.tokens
  openings = if may_have_custody(tokens) {
    find_openings(tokens, find_dates(tokens, @this_year))
  } else {
    []
  }

  first = openings.first() else return @enter(clause, tokens.size)
  head = tokens[..first.from]
  var is_own_entry = head.is_empty() or (@is_open() and is_only_loss(head, @this_year))
  if is_own_entry { @tell(head) } else { @enter(clause, head.size) }

  // The custody whose entry this is, until its holder becomes an owner.
  var own: Holding? = none
  for at, opening in openings {
    to = openings.get(at + 1)?.from else tokens.size
    owner = @latest()?.parties.owner else []
    var (holding, rest) =
      cut_holding(tokens[opening.from..to], opening, owner, is_own_entry, @this_year)
    holding.is_final =
      clause.link == :last and to == tokens.size and rest.all(token => token.kind == :mark)

    // As in "stored with Schenker, 1944, after its confiscation".
    if (opening.from > 0 or @is_open()) and looks_back_after_custody(rest, @this_year) {
      @tell(rest)
      rest = []
    }

    keeper = @latest() else Keeper { parties: copy no_parties }
    inner_mark = if opening.from == 0 {
      none
    } else if at == 0 and is_own_entry {
      @drafts.last()?.clause.link.mark()
    } else {
      mark_at(tokens[opening.from - 1])
    }

    @hold(holding, keeper, inner_mark)
    if at == 0 and is_own_entry { own = holding }
    if find_purchase(rest, holding, own) is some(purchase) {
      @tell(rest[..purchase.from])
      @set_link(:direct(mark_at(rest[purchase.from])))
      @open_for(purchase)
      own = none
      is_own_entry = false
    } else {
      @tell(rest)
    }
  }

  @set_link(clause.link)
}

// Begins an entry that isn't a custody's own. Its first `own_count` tokens come before any custody.
fn Sorter.enter(edit self, whole: Clause, own_count: Int) {
  found = find_hindsight(whole.tokens, own_count, @unexplained, is_first: @drafts.is_empty())
  var clause = Clause { ..whole, tokens: found.tokens[..own_count], hindsight: found.words }
  if clause.hindsight is none and @drafts.last() is some(draft) {
    clause.hindsight = handed_back(draft.clause.tokens, clause.tokens, @unexplained)
  }

  follows_custody = @drafts.last() is some(draft) and not draft.holdings.is_empty()
  if follows_custody and @latest() is some(keeper) and @resume(clause, keeper) { return }
  @open(Draft { clause, remarks: found.remarks })
}

// Begins the ownership of a holder who gets the work.
fn Sorter.open_for(edit self, purchase: Purchase) {
  tokens = purchase.buyer + purchase.words
  found = find_hindsight(tokens, tokens.size, @unexplained)
  clause = Clause { tokens: purchase.buyer, link: :last, hindsight: found.words }
  @open(Draft { clause, remarks: found.remarks })
  @tell(found.tokens[purchase.buyer.size..])
}

// Returns false if the entry isn't a return to this owner.
fn Sorter.resume(edit self, clause: Clause, take keeper: Keeper) -> Bool {
  // The harm to rule out: a return keeps the work with an owner across a possible gap or a loss.
  claim if (old @drafts).last()?.clause.link is not some(:direct(_)) or (old keeper).has_left {
    not result
  }

  claim if clause.hindsight is not none { not result }
  claim result or identical(self, old self)

  some(:direct(semicolon)) = @drafts.last()?.clause.link else return false
  if keeper.has_left or keeper.is_sold or keeper.is_auction { return false }
  if clause.hindsight is not none { return false }
  back = find_return(clause.tokens, keeper.identity, keeper.parties, @this_year) else return false
  if edit keeper.identity is some(known) and back.identity is some(said) { known.learn_from(said) }
  @keeper = Keeper { ..keeper, has_left: back.has_left }
  edit holdings = @drafts[@drafts.size - 1].holdings
  holdings[holdings.size - 1].back = Return { ..back, words: back.words + [semicolon] }
  @drafts.push(Draft { clause: Clause { ..clause, tokens: back.tokens }, is_return: true })
  true
}

fn Sorter.open(edit self, draft: Draft) {
  @drafts.push(draft)
  @keeper = none
}

// Whether a semicolon follows the latest owner.
fn Sorter.is_open(self) -> Bool { @drafts.last()?.clause.link is some(:direct(_)) }

fn Sorter.set_link(edit self, link: Link) { @drafts[@drafts.size - 1].clause.link = link }

fn Sorter.latest(edit self) -> Keeper? {
  if @keeper is none and @drafts.last() is some(draft) {
    previous = if @drafts[..@drafts.size - 1].last_where(it => not it.is_return) is some(earlier) {
      parts_in(earlier, [], @this_year).name_words()
    } else {
      []
    }

    parts = parts_in(draft, previous, @this_year)
    @keeper = Keeper {
      parties: Parties { owner: parts.name_words(), previous },
      identity: identity_of(parts),
      has_left: not parts.departures.is_empty(),
      is_auction: parts.is_auction,
    }
  }

  @keeper
}

fn parts_in(draft: Draft, previous_name: [Token], this_year: Year) -> Parts {
  written = split_life_dates(draft.clause.tokens).0
  parts_of(written, previous_name, this_year, sequel_from: draft.clause.sequel_from)
}

// `inner_mark` is none if the custody begins its entry. Otherwise it stands for the gap before any
// new owner.
fn Sorter.hold(edit self, take holding: Holding, keeper: Keeper, inner_mark: Span?) {
  // The harm to rule out: a custody keeps the work with an owner across a possible gap or a loss.
  spec follows_gap =
    inner_mark is none and (old @drafts).last()?.clause.link is not some(:direct(_))
  claim if follows_gap or keeper.has_left {
    @drafts.size == old @drafts.size + 1
      and @drafts[@drafts.size - 1].is_implied
      and every at, draft in old @drafts { @drafts[at].holdings == draft.holdings }
  }

  stranger = holding.lenders
    .filter(lender => not is_same_party(lender, keeper.parties.owner))
    .map(lender => span_of(lender))
    .first()
  is_joined = inner_mark is not none or @is_open()
  outlasts_auction =
    keeper.is_auction and not holding.parts.dates.is_empty() and not has_doubt(holding.parts)
  if is_joined and not keeper.has_left and not outlasts_auction and stranger is none {
    if @drafts.last()?.clause.link is some(:direct(semicolon))
        and (inner_mark else semicolon) == semicolon {
      holding.words.push(semicolon)
    }

    @drafts[@drafts.size - 1].holdings.push(holding)
    return
  }

  var draft = implied_by(holding)
  if inner_mark is some(mark) {
    @set_link(:gap(mark))
    if keeper.has_left {
      draft.remarks.push(Remark { concern: :held_after_loss, words: holding.title() })
    }
  }

  if stranger is some(words) { draft.remarks.push(Remark { concern: :other_lender, words }) }

  @open(draft)

  // A second loan from the same lender is the same owner's.
  @keeper = Keeper {
    parties: Parties { owner: holding.lenders.first() else [], previous: keeper.parties.owner },
  }
}

// Adds words to the latest owner's entry.
fn Sorter.tell(edit self, words: [Token]) {
  from = words.first()?.span.from else return
  var keeper = @latest() else panic("only an owner is told of")
  departures = find_departures(words, find_dates(words, @this_year), 0, keeper.parties)
  keeper.has_left = keeper.has_left or not departures.is_empty()
  keeper.is_sold = keeper.is_sold or tells_of_sale(words)
  @keeper = keeper

  edit clause = @drafts[@drafts.size - 1].clause
  clause.sequel_from = clause.sequel_from else from
  clause.tokens.push(comma_at(Span { from, to: from }))
  clause.tokens.extend(words)
}

// The owner is read as if the paragraph had called them "unknown".
fn implied_by(holding: Holding) -> Draft {
  name = invented_word("unknown", holding.title())
  Draft { clause: Clause { tokens: [name], link: :last }, holdings: [holding], is_implied: true }
}

// Two owners in one entry are joined by the comma between them, or by the point where one would be.
fn mark_at(token: Token) -> Span {
  if token.text == "," { token.span } else { Span { from: token.span.from, to: token.span.from } }
}

// As in "looted 1941, stored with Schenker", which brings in no owner of its own.
fn is_only_loss(words: [Token], this_year: Year) -> Bool {
  dates = find_dates(words, this_year)
  loss = opening_loss(words, dates) else return false
  name = find_name(words, dates) else return true
  loss.from <= words[name.from].span.from and is_anonymous(words[name.from..name.to])
}
