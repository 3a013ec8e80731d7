// The words that a run replaces and those that it puts in their place, with the rules for their
// articles and plurals. Those for their capitals are in capitals.stet.
import ./articles
import ./bars
import ./capitals
import ./prose { Prose }
import ./span { Span }
import ./whole_words

pub data Swap { was: Text, now: Text }

// A swap is for other passages, so it has none of this one's breaks.
pub fn Swap.at(text: Prose, span: Span, wording: Str) -> Swap {
  Swap.between(text.running_text(span), bars.unbroken(text, span, wording))
}

// Just the words that a correction swaps. If it only adds or cuts, that's the whole phrase, even if
// an article changes to suit.
pub fn Swap.between(reads: Str, should_read: Str) -> Swap {
  (before, after) = (Prose.parse(reads), Prose.parse(should_read))
  (was, now) = (before.tokens.map(token => token.text), after.tokens.map(token => token.text))
  shorter = min(was.size, now.size)

  // How many tokens the two share at each end.
  var head: Size = 0, tail: Size = 0
  while head < shorter and was[head] == now[head] { head += 1 }
  while head + tail < shorter and was[was.size - 1 - tail] == now[now.size - 1 - tail] { tail += 1 }
  if head + tail == shorter { (head, tail) = (0, 0) }

  // "can’t" for "won’t" isn't "can" for "won".
  while not (whole_words.begins_word(before, head) and whole_words.begins_word(after, head)) {
    head -= 1
  }

  while not (whole_words.ends_word(before, was.size - tail)
      and whole_words.ends_word(after, now.size - tail)) {
    tail -= 1
  }

  swap = Swap {
    was: before.running_text(Span { from: head, to: was.size - tail }),
    now: after.running_text(Span { from: head, to: now.size - tail }),
  }

  adds = articles.is_article(swap.was) and articles.has_one(swap.now)
  cuts = articles.has_one(swap.was) and articles.is_article(swap.now)
  if not adds and not cuts { return swap }
  Swap { was: before.running_text(before.whole()), now: after.running_text(after.whole()) }
}

// A swap leaves out an article that her correction doesn't alter. This puts it back, if another
// swap for the same words has it.
pub fn Swap.with_article_of(self, other: Swap) -> Swap {
  if @now.is_empty() or articles.has_one(@was) or articles.has_one(@now) { return self }
  article = articles.leading(other.was)
  Swap { was: article + @was, now: article + @now }
}

// What follows the new words' article. It's all of the swap if they have none.
pub fn Swap.without_articles(self) -> Swap {
  if not articles.has_one(@now) { return self }
  Swap { was, now } = capitals.behind_article(self)
  Swap { was: articles.bare(was), now: articles.bare(now) }
}

// "a tide" for "an undertow" also suggests "tide" for "undertow", and "tides" for "undertows". No
// other part of a phrase is offered, since nothing can tell which of its words matters.
pub fn Swap.variants(self) -> List<Swap> {
  var swaps: List<Swap> = [capitals.as_in_running_text(self)]
  if articles.has_one(@was) and articles.has_one(@now) {
    swaps.push(capitals.as_in_running_text(@without_articles()))
  }

  swaps + swaps.filter(swap => not swap.now.is_empty()).map(swap => swap.in_other_number())
}

fn Swap.in_other_number(self) -> Swap {
  if @was.strip_suffix("s") is some(was) and @now.strip_suffix("s") is some(now) {
    return Swap { was, now }
  }

  Swap { was: "{@was}s", now: "{@now}s" }
}
