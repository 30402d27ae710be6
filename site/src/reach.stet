// Ranks texts by how much of each the reader knows, and picks the words that would help her most.
import ./glossary { Glossary }
import ./items { Item, Subject }
import ./tally { Tally, Usage }

pub const tips_per_text = 4

pub type Level = easy | within_reach | stretch | hard

// Something to learn, and how often it comes up in the pages that she hasn't read.
pub data Tip { item: Item, label: Text, times: Int }

pub data Share { known: Size, total: Size } where known <= total

// How one text looks to her now, and how it would look if she learned its tips.
pub data Outlook {
  key text_id: Text,
  now: Share,
  unknown_items: Int,
  tips: List<Tip>,
  with_tips: Share,
}

// A word goes by the form that the tip shows.
pub fn Tip.subject(self) -> Subject {
  match @item {
    :word(_) => :word(@label)
    :phrase(pieces) => :phrase(pieces)
  }
}

// This rounds down, so that 100% means every word.
pub fn Share.percent(self) -> Int {
  claim 0 <= result <= 100 and (result == 100) == (@known == @total)
  claim @total == 0 or result * @total <= @known * 100 < (result + 1) * @total

  if @total == 0 { 100 } else { @known * 100 / @total }
}

pub table level(percent: Int) -> Level {
  95..=100 => :easy
  85..=94  => :within_reach
  65..=84  => :stretch
  else     => :hard
}

pub fn outlook(text_id: Text, counts: Tally, glossary: Glossary) -> Outlook {
  tips = best_tips(counts.usages, glossary, tips_per_text)
  Outlook {
    text_id,
    now: Share { known: counts.understood(glossary), total: counts.word_count },
    unknown_items: counts.usages.count((item, _) => is_unknown(item, glossary)),
    tips,
    with_tips: Share {
      known: counts.understood(glossary, tips.map(tip => tip.item)),
      total: counts.word_count,
    },
  }
}

// Of two texts with the same percentage, the one with fewer different words to learn is first.
pub fn ranked(outlooks: [Outlook]) -> List<Outlook> {
  claim is_permutation(result, outlooks)
  claim every i in 1..result.size { result[i - 1].now.percent() >= result[i].now.percent() }
  claim every i in 1..result.size {
    result[i - 1].now.percent() > result[i].now.percent()
      or result[i - 1].unknown_items <= result[i].unknown_items
  }

  outlooks.sorted_by(text => (-text.now.percent(), text.unknown_items))
}

pub fn combined_usages(tallies: [Tally]) -> Map<Item, Usage> {
  claim every item: Item {
    tally.times_in(result, item) == tallies.sum(counts => tally.times_in(counts.usages, item))
  }

  var all = Map<Item, Usage>()
  for counts in tallies {
    for item, usage in counts.usages { tally.add_usage(edit all, item, usage) }
  }

  all
}

// The items that she doesn't know and will meet most often.
pub fn best_tips(usages: Map<Item, Usage>, glossary: Glossary, limit: Size) -> List<Tip> {
  claim result.size <= limit
  claim every tip in result {
    is_unknown(tip.item, glossary)
      and usages.get(tip.item) == Usage { label: tip.label, times: tip.times }
  }

  claim every i in 1..result.size { result[i - 1].times >= result[i].times }
  claim every i in 0..result.size {
    every j in 0..i { result[j].item != result[i].item }
  }

  // Whatever is left out would help no more than anything that's listed.
  claim every item, usage in usages {
    not is_unknown(item, glossary)
      or result.any(tip => tip.item == item)
      or (result.size == limit and result.all(tip => tip.times >= usage.times))
  }

  var tips = List<Tip>()
  for item, usage in usages {
    if is_unknown(item, glossary) {
      tips.push(Tip { item, label: usage.label, times: usage.times })
    }
  }

  tips.sort_by(tip => -tip.times)
  tips.truncate(limit)
  tips
}

// A tally holds only the phrases that she doesn't know.
fn is_unknown(item: Item, glossary: Glossary) -> Bool {
  claim result == not (item is :word(word) and glossary.standing(word) == :known)

  match item {
    :word(word) => glossary.standing(word) != :known
    :phrase(_) => true
  }
}
