// A question names the first few of the things that it's about, and counts the rest.

const most_named = 10

pub fn first_few<T>(items: [T]) -> [T] { items[..min(items.size, most_named)] }

pub fn count_of_rest<T>(items: [T]) -> Size { items.size - first_few(items).size }

// A line for each of the first few, and one that counts the rest.
pub fn lines<T>(items: [T], in_words: fn(T) -> Text) -> List<Text> {
  var named = first_few(items).map(item => in_words(item))
  if count_of_rest(items) > 0 { named.push("And {count_of_rest(items)} more.") }
  named
}
