// Sorts the words that stand for an owner, to tell an own name from the common words around it.
import ../tokens/tokens { Token }
import ./places { nationalities, places }

pub type WordKind =
  | own    // It has a capital, and is on none of the lists.
  | plain  // It says nothing of who the owner is.
  | letter
  | title
  | person  // It points to someone definite, even by itself.
  | group   // It does so after "the".
  | body    // So does this, and a place can complete its name.
  | state   // A nationality makes it definite.
  | holding
  | generic  // A word before it describes it, as in "Lucerne dealer", and isn't a name.
  | quality
  | nationality
  | place
  | link
  | vague  // What follows it isn't the owner's name.

pub fn kind_of(token: Token) -> WordKind {
  if token.kind != :word { return :link }
  if token.text.char_count() == 1 { return :letter }
  kinds.get(token.text.trim_suffix("'s")) else if token.casing == :lower { :plain } else { :own }
}

pub fn is_artist_or_sitter(token: Token) -> Bool {
  token.text.trim_suffix("'s") is "artist" | "painter" | "sculptor" | "sitter"
}

// Whether the word is for one member of a family.
pub fn is_relative(token: Token) -> Bool {
  kind_of(token) == :person and not is_artist_or_sitter(token)
}

// Whether the word is for someone's relatives or heirs, whether one or many.
pub fn is_kin(token: Token) -> Bool {
  word = token.text.trim_suffix("'s")
  is_relative(token)
    or (kind_of(token) == :group and word != "forces")
    or other_kin.has(word)
    or other_kin.has(word.trim_suffix("s"))
}

// These, and their plurals, don't point to anyone by themselves.
const other_kin: List<Text> = [
  "relative", "relation", "ancestor", "forebear", "descendant", "parent", "grandparent", "spouse",
  "sibling", "sister", "nephew", "niece", "cousin", "uncle", "aunt", "grandson", "granddaughter",
  "grandchild", "grandchildren", "grandnephew", "grandniece", "stepfather", "stepmother", "stepson",
  "stepdaughter", "stepchildren", "godfather", "godmother", "godson", "goddaughter", "heiress",
  "legatee", "executor",
]

const kinds = kinds_by_word()

fn kinds_by_word() -> Map<Text, WordKind> {
  var found = Map<Text, WordKind>()
  for kind in WordKind.all {
    for word in words_of(kind).words() { found[word] = kind }
  }

  found
}

// No word is on two lists.
expect kinds.size == WordKind.all.sum(kind => words_of(kind).words().list().size)

table words_of(kind: WordKind) -> Str {
  :own or :letter => ""
  :plain          => """
    left held kept stored hidden moved sent shipped taken offered destroyed disappeared deposited
    privately unverified undetermined unattested unconfirmed unresearched evacuated smuggled
    exported relinquished surrendered forfeited requisitioned sequestered abandoned deaccessioned
    never restitution
    """
  :title          => """
    mr mrs ms miss messrs mme madame mlle mm monsieur herr frau dr doctor prof professor rev hon rt
    gen col capt lt maj sen gov sir dame lord lady baron baroness baronne count countess comte
    comtesse graf viscount earl marquis marquess duke duchess duc prince princess king queen emperor
    empress cardinal pope reverend general colonel captain admiral senator judge
    """
  :person         => """
    artist painter sculptor sitter widow widower wife husband son daughter father mother brother
    sister nephew niece grandson granddaughter grandfather grandmother uncle aunt cousin
    """
  :group          => """
    family heir heirs estate descendants executors trustees children sons daughters brothers forces
    """
  :body           => """
    museum gallery galleries galerie kunsthandel bank foundation trust institute university college
    church monastery company co corporation firm city
    """
  :state          => "state government crown republic"
  :holding        => "collection collections coll sammlung property studio stock sale auction auctioned vente"
  :generic        => """
    dealer dealers dealership collector collectors owner owners buyer buyers purchaser seller vendor
    consignor donor lender client agent broker intermediary middleman merchant banker industrialist
    businessman gentleman nobleman noblewoman aristocrat nobility aristocracy man woman person
    individual friend friends relative relatives families institution museums auctioneer market trade
    hands sales auctions storage ownership provenance history location information details data
    record records documents documentation research name privatbesitz privatsammlung
    """
  :quality        => """
    private priv art important distinguished prominent prestigious notable famous eminent major wealthy
    noble aristocratic princely corporate institutional public international local foreign overseas
    former previous subsequent old well north south east west northern southern eastern western
    northeast northwest southeast southwest central upper lower middle far deceased
    """
  :nationality    => nationalities
  :place          => places
  :link           => """
    the of and with for on since de du des la le di da del della van von der den zu und et père fils
    junior senior
    """
  :vague          => """
    an one some any various several multiple many two three other another no not none nothing nobody
    someone somewhere near outside via
    """
}
