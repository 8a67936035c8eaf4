// Sorts the clauses into owners. A custody goes to the owner whose it is, and so do the words after
// it, so that a loss or a sale reads there as it would in the owner's own entry.
import ../../rules/entry { Link, Span }
import ../../rules/years { Year }
import ../clauses/clauses { Clause }
import ../dates/dates { find_dates }
import ../losses/departures { find_departures, opening_loss }
import ../losses/look_backs { looks_back_after_custody }
import ../names/names { find_name }
import ../names/naming { is_anonymous }
import ../names/parties { Parties, no_parties }
import ../names/same_party { is_same_party }
import ../parts/doubts { has_doubt }
import ../parts/life_dates { split_life_dates }
import ../parts/parts { Parts, parts_of }
import ../remark { Remark }
import ../tokens/rewording { comma_at, invented_word }
import ../tokens/tokens { Token, span_of }
import ./hindsight { find_hindsight }
import ./holdings { Holding, Host, Stretch, cut_holding, joint_at, stretches_in }
import ./identities { Identity, identity_of }
import ./purchases { Purchase, find_purchase }
import ./restitutions { handed_back }
import ./returns { Return, find_return, tells_of_sale }

// All that's said of one owner, up to any return. The clause has none of the custodies' words.
pub data Draft {
  clause: Clause,
  holdings: List<Holding> = [],
  is_implied: Bool = false,
  remarks: List<Remark> = [],
  // The entry is a return, so it goes on with the ownership of the draft before.
  is_return: Bool = false,
}

// `unexplained` has the restitutions and recoveries that no earlier words explain.
pub fn drafts_of(clauses: [Clause], unexplained: [Token], this_year: Year) -> List<Draft> {
  var sorter = Sorter { this_year, unexplained: Set.of(unexplained.map(word => word.span)) }
  for clause in clauses { sorter.add(clause) }
  sorter.drafts
}

// The latest owner, as far as the words have been read. An auction keeps no work.
data Keeper {
  parties: Parties,
  identity: Identity? = none,
  has_left: Bool = false,
  is_sold: Bool = false,
  is_auction: Bool = false,
}

// `keeper` is worked out only when a custody needs it, since that takes a reading of the entry.
type Sorter {
  this_year: Year,
  unexplained: Set<Span>,
  drafts: List<Draft> = [],
  keeper: Keeper? = none,
}

fn Sorter.add(edit self, clause: Clause) {
  var stretches = stretches_in(clause, @this_year)
  head = clause.tokens[..stretches.first()?.opening.from else clause.tokens.size]
  if stretches.is_empty() { return @begin_owner_or_return(clause, head.size) }

  if head.is_empty() {
    @add_custodys_entry(stretches)
  } else if @semicolon() is some(semicolon) and is_only_loss(head, @this_year) {
    // The loss is the latest owner's, and the rest is a custody's entry.
    @extend_draft(head)
    stretches[0].joint = semicolon
    @add_custodys_entry(stretches)
  } else {
    @begin_owner_or_return(clause, head.size)
    @add_to_owners_entry(stretches)
  }

  @set_link(clause.link)
}

// As in "lent to Weiss, 1935, purchased 1940". Once its holder has got the work, the rest of the
// entry is an owner's.
fn Sorter.add_custodys_entry(edit self, stretches: [Stretch]) {
  var first: Holding? = none
  for at, stretch in stretches {
    (holding, sequel) = @place_custody(stretch, :custody)
    if first is none { first = holding }
    if find_purchase(sequel, holding, first) is some(purchase) {
      @pass_to_holder(sequel, purchase)
      return @add_to_owners_entry(stretches[at + 1..])
    }

    @extend_draft(sequel)
  }
}

// As in "Roth, lent to Weiss, 1935, sold 1940".
fn Sorter.add_to_owners_entry(edit self, stretches: [Stretch]) {
  for stretch in stretches {
    (holding, sequel) = @place_custody(stretch, :owner)
    match find_purchase(sequel, holding, none) {
      some(purchase) => @pass_to_holder(sequel, purchase)
      none => @extend_draft(sequel)
    }
  }
}

// Gives the stretch's custody to its owner. Returns it, and the words that tell what came after it.
fn Sorter.place_custody(edit self, stretch: Stretch, host: Host) -> (Holding, List<Token>) {
  owner = @latest()?.parties.owner else []
  var (holding, sequel) = cut_holding(stretch, owner, host, @this_year)

  // In "stored with Schenker, 1944, after its confiscation", those words tell what came before it.
  if @is_joined(stretch.joint) and looks_back_after_custody(sequel, @this_year) {
    @extend_draft(sequel)
    sequel = []
  }

  keeper = @latest() else Keeper { parties: no_parties }
  @hold(holding, keeper, stretch.joint)
  (holding, sequel)
}

// The sequel is the owner's as far as the purchase, and from there on it's the holder's, who gets a
// draft of their own.
fn Sorter.pass_to_holder(edit self, sequel: [Token], purchase: Purchase) {
  @extend_draft(sequel[..purchase.from])
  @set_link(:direct(joint_at(sequel[purchase.from])))

  tokens = purchase.buyer + purchase.words
  found = find_hindsight(tokens, tokens.size, @unexplained)
  clause = Clause { tokens: purchase.buyer, link: :last, hindsight: found.words }
  @begin_owner(Draft { clause, remarks: found.remarks })
  @extend_draft(found.tokens[purchase.buyer.size..])
}

// Makes a draft of the clause's first `own_count` tokens, which come before any custody.
fn Sorter.begin_owner_or_return(edit self, whole: Clause, own_count: Int) {
  found = find_hindsight(whole.tokens, own_count, @unexplained, is_first: @drafts.is_empty())
  var clause = Clause { ..whole, tokens: found.tokens[..own_count], hindsight: found.words }
  if clause.hindsight is none and @drafts.last() is some(draft) {
    clause.hindsight = handed_back(draft.clause.tokens, clause.tokens, @unexplained)
  }

  follows_custody = @drafts.last() is some(draft) and not draft.holdings.is_empty()
  if follows_custody and @latest() is some(keeper) and @resume(clause, keeper) { return }
  @begin_owner(Draft { clause, remarks: found.remarks })
}

// Returns false if the entry isn't a return to this owner.
fn Sorter.resume(edit self, clause: Clause, take keeper: Keeper) -> Bool {
  // The harm to rule out: a return keeps the work with an owner across a possible gap or a loss.
  claim if (old @drafts).last()?.clause.link is not some(:direct(_)) or (old keeper).has_left {
    not result
  }

  claim if clause.hindsight is not none { not result }
  claim result or identical(self, old self)

  semicolon = @semicolon() else return false
  if keeper.has_left or keeper.is_sold or keeper.is_auction { return false }
  if clause.hindsight is not none { return false }
  back = find_return(clause.tokens, keeper.identity, keeper.parties, @this_year) else return false
  if edit keeper.identity is some(known) and back.identity is some(said) { known.learn_from(said) }
  @keeper = Keeper { ..keeper, has_left: back.has_left }
  edit holdings = @drafts[@drafts.size - 1].holdings
  holdings[holdings.size - 1].back = Return { ..back, words: back.words + [semicolon] }
  @drafts.push(Draft { clause: Clause { ..clause, tokens: back.tokens }, is_return: true })
  true
}

fn Sorter.begin_owner(edit self, draft: Draft) {
  @drafts.push(draft)
  @keeper = none
}

// The one that follows the latest draft, if any does.
fn Sorter.semicolon(self) -> Span? {
  if @drafts.last()?.clause.link is some(:direct(mark)) { mark } else { none }
}

// Whether words with this joint go on from the latest draft, with no possible gap between them.
fn Sorter.is_joined(self, joint: Span?) -> Bool { joint is not none or @semicolon() is not none }

fn Sorter.set_link(edit self, link: Link) { @drafts[@drafts.size - 1].clause.link = link }

fn Sorter.latest(edit self) -> Keeper? {
  if @keeper is none and @drafts.last() is some(draft) {
    previous = if @drafts[..@drafts.size - 1].last_where(it => not it.is_return) is some(earlier) {
      parts_in(earlier, [], @this_year).name_words()
    } else {
      []
    }

    parts = parts_in(draft, previous, @this_year)
    @keeper = Keeper {
      parties: Parties { owner: parts.name_words(), previous },
      identity: identity_of(parts),
      has_left: not parts.departures.is_empty(),
      is_auction: parts.is_auction,
    }
  }

  @keeper
}

fn parts_in(draft: Draft, previous_name: [Token], this_year: Year) -> Parts {
  written = split_life_dates(draft.clause.tokens).0
  parts_of(written, previous_name, this_year, sequel_from: draft.clause.sequel_from)
}

// Decides whose the custody is: the keeper's, or else a new, unnamed owner's. Any `joint` stands
// for the gap before that owner.
fn Sorter.hold(edit self, take holding: Holding, keeper: Keeper, joint: Span?) {
  // The harm to rule out: a custody keeps the work with an owner across a possible gap or a loss.
  spec follows_gap = joint is none and (old @drafts).last()?.clause.link is not some(:direct(_))
  claim if follows_gap or keeper.has_left {
    @drafts.size == old @drafts.size + 1
      and @drafts[@drafts.size - 1].is_implied
      and every at, draft in old @drafts { @drafts[at].holdings == draft.holdings }
  }

  stranger = holding.lenders
    .filter(lender => not is_same_party(lender, keeper.parties.owner))
    .map(lender => span_of(lender))
    .first()
  outlasts_auction =
    keeper.is_auction and not holding.parts.dates.is_empty() and not has_doubt(holding.parts)
  if @is_joined(joint) and not keeper.has_left and not outlasts_auction and stranger is none {
    if @semicolon() is some(semicolon) and (joint else semicolon) == semicolon {
      holding.words.push(semicolon)
    }

    @drafts[@drafts.size - 1].holdings.push(holding)
    return
  }

  var draft = implied_by(holding)
  if joint is some(mark) {
    @set_link(:gap(mark))
    if keeper.has_left {
      draft.remarks.push(Remark { concern: :held_after_loss, words: holding.title() })
    }
  }

  if stranger is some(words) { draft.remarks.push(Remark { concern: :other_lender, words }) }

  @begin_owner(draft)

  // A second loan from the same lender is the same owner's.
  @keeper = Keeper {
    parties: Parties { owner: holding.lenders.first() else [], previous: keeper.parties.owner },
  }
}

// Adds words to the latest draft, as if they had stood in its own entry.
fn Sorter.extend_draft(edit self, words: [Token]) {
  from = words.first()?.span.from else return
  var keeper = @latest() else panic("only an owner is told of")
  departures = find_departures(words, find_dates(words, @this_year), 0, keeper.parties)
  keeper.has_left = keeper.has_left or not departures.is_empty()
  keeper.is_sold = keeper.is_sold or tells_of_sale(words)
  @keeper = keeper

  edit clause = @drafts[@drafts.size - 1].clause
  clause.sequel_from = clause.sequel_from else from
  clause.tokens.push(comma_at(Span { from, to: from }))
  clause.tokens.extend(words)
}

// The owner is read as if the paragraph had called them "unknown".
fn implied_by(holding: Holding) -> Draft {
  name = invented_word("unknown", holding.title())
  Draft { clause: Clause { tokens: [name], link: :last }, holdings: [holding], is_implied: true }
}

// As in "looted 1941, stored with Schenker", which brings in no owner of its own.
fn is_only_loss(words: [Token], this_year: Year) -> Bool {
  dates = find_dates(words, this_year)
  loss = opening_loss(words, dates) else return false
  name = find_name(words, dates) else return true
  loss.from <= words[name.from].span.from and is_anonymous(words[name.from..name.to])
}
