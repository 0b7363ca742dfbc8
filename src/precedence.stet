// Decides between a group and the other sources in its column that give the same figure.
import ./book { Source }
import ./catalog { Catalog }
import ./linker { Offer, Standing, likeliest }
import ./report { Sentence }
import ./verdict { Link }

// Returns the likeliest of the sources that were `found` for a figure, and those that it `held`
// before. One that it held can only be outranked, and never beaten.
pub fn choose(catalog: Catalog, found: [Offer], held: [Offer], sentence: Sentence) -> List<Link> {
  // Each link is the likeliest, or is tied with one that is.
  claim every link in result {
    is_among_first(catalog, link, result, found + held, held, sentence)
  }

  // One that it held is only lost to a likelier one.
  claim every offer in held {
    result.has(offer.link)
      or any other in found + held { result.has(other.link) and other.rank > offer.rank }
  }

  likeliest_or_tied(catalog, unbeaten(catalog, found, found + held, sentence) + held, sentence)
}

// Whether a link is one of the `offers`, and it or one that it's tied with is among those `chosen`
// and ranks as high as all the `rivals`.
spec fn is_among_first(
  catalog: Catalog,
  link: Link,
  chosen: [Link],
  offers: [Offer],
  rivals: [Offer],
  sentence: Sentence,
) -> Bool {
  any offer in offers {
    offer.link == link and any leader in offers {
      chosen.has(leader.link)
        and (every other in rivals { other.rank <= leader.rank })
        and leader.rank.standing == offer.rank.standing
        and (leader == offer or are_tied(catalog, link.source, leader.link.source, sentence))
    }
  }
}

fn likeliest_or_tied(catalog: Catalog, offers: [Offer], sentence: Sentence) -> List<Link> {
  claim every link in result {
    is_among_first(catalog, link, result, offers, offers, sentence)
  }

  claim every offer in offers {
    result.has(offer.link)
      or any other in offers { result.has(other.link) and other.rank > offer.rank }
  }

  claim every offer in offers {
    if every other in offers { other.rank <= offer.rank } { result.has(offer.link) }
  }

  var chosen = likeliest(offers)
  best = offers.max_by(offer => offer.rank)?.rank else return []
  spec first = chosen
  for leader in offers {
    if leader.rank != best or leader.link.source is :cell(_, _) { continue }
    for offer in offers {
      invariant every link in chosen {
        is_among_first(catalog, link, first, offers, offers, sentence)
      }

      if offer.rank.standing == best.standing
          and are_tied(catalog, offer.link.source, leader.link.source, sentence) {
        _ = chosen.push_unique(offer.link)
      }
    }
  }

  chosen
}

// Returns the `offers` that none of the `others` beats.
pub fn unbeaten(
  catalog: Catalog,
  offers: [Offer],
  others: [Offer],
  sentence: Sentence,
) -> List<Offer> {
  claim every offer in result { offers.has(offer) }

  // Thousands of cells may have a small number, and none of them beats another.
  groups = others.filter(other => other.link.source is :group(_, _, _))
  offers.filter(offer => {
    rivals = if offer.link.source is :group(_, _, _) { others } else { groups[..] }
    not rivals.any(rival => beats(catalog, rival, offer, sentence))
  })
}

fn beats(catalog: Catalog, first: Offer, second: Offer, sentence: Sentence) -> Bool {
  (winner, loser) = (first.link.source, second.link.source)
  if catalog.column_of(winner) != catalog.column_of(loser) { return false }

  // A subtotal that was forgotten still gives the figure after its group has ceased to.
  if winner is :group(_, _, _) and catalog.restated_total(loser) is not none { return true }
  if first.rank.standing < second.rank.standing { return false }
  if are_tied(catalog, winner, loser, sentence) {
    return first.rank.standing > second.rank.standing
  }

  if catalog.is_unmentioned_group(winner, sentence) { return false }
  match (winner, loser) {
    (:group(_, _, _), :group(_, _, _)) => catalog.has_more_labels(winner, loser)
    (:group(_, _, _), :total(_, _)) => true
    (:group(_, _, _), :cell(_, _)) => catalog.mentions_more_of_row(loser, winner, sentence) == false
    (:cell(_, _), :group(_, _, _)) => {
      mentions_more = catalog.mentions_more_of_row(winner, loser, sentence)
      if first.rank.standing == Standing.established.rank {
        mentions_more is not none or catalog.restated_total(winner) is not none
      } else {
        mentions_more == true
      }
    }
    else => false
  }
}

// Whether they're a column's total, and a group's in that column which only the sentence before
// mentions.
pub fn are_tied(catalog: Catalog, first: Source, second: Source, sentence: Sentence) -> Bool {
  group = match (first, second) {
    (:total(sheet, column), :group(own_sheet, _, own)) if (sheet, column) == (own_sheet, own) =>
      second
    (:group(own_sheet, _, own), :total(sheet, column)) if (sheet, column) == (own_sheet, own) =>
      first
    else => return false
  }

  catalog.phrases_of(group) is some(phrases) and phrases.all(phrase => {
    phrase.is_in(sentence.previous)
      and not (phrase.is_in(sentence.terms) or phrase.is_in(sentence.titles))
  })
}
